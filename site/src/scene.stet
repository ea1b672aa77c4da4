// What's on the sheet at this moment, which includes a stroke that's still being drawn.
import ./paper
import ./pen
import ./poster { tape_along }
import ./printout { print }
import ./replay
import ./studio
import ./words { letters_of, split }

pub live width = F64(studio.poster.tape_width)

pub live strokes = replay.strokes

// These are apart so that, while someone draws, only their newest stroke is laid again.
live finished_tape = tape_along(replay.strokes, studio.poster.tape_width)
pub live tape = @finished_tape + tape_along([pen.stroke], studio.poster.tape_width)

live words = split(letters_of(studio.poster.text))
pub live printout = print(@words, @tape, studio.poster.sheet(), studio.poster.has_upright_tickets)

pub live printed = @printout.printed()
pub live pieces = paper.pieces(@tape, @printout.tickets.map(ticket => ticket.start))
