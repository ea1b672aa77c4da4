// What's on the sheet at this moment, which includes a stroke that's still being drawn.
import ./layout { compose }
import ./paper
import ./pen
import ./poster { Point }
import ./replay
import ./studio
import ./tape { Slice, lay }
import ./tickets { tickets_of }
import ./words { letters_of, split }

// These are apart so that, while someone draws, only their newest stroke is laid again.
pub live width = F64(studio.poster.tape_width)
live finished_tape = replay.strokes.flat_map(stroke => tape_along(stroke))
pub live tape = @finished_tape + tape_along(pen.stroke)

live words = split(letters_of(studio.poster.text))
pub live layout = compose(@words, @tape, studio.poster.sheet())

pub live tickets = tickets_of(@layout)
pub live pieces = paper.pieces(@tape, @tickets.map(ticket => ticket.start))

fn tape_along(stroke: [Point]) -> List<Slice> { lay(stroke.map(point => point.vector()), @width) }
