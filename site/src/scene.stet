// What's on the sheet at this moment, which includes a stroke that's still being drawn.
import ./layout { compose }
import ./paper
import ./pen
import ./poster { tape_along }
import ./replay
import ./studio
import ./tickets { tickets_of }
import ./upright { turn_upright }
import ./words { letters_of, split }

pub live width = F64(studio.poster.tape_width)

// These are apart so that, while someone draws, only their newest stroke is laid again.
live finished_tape = tape_along(replay.strokes, studio.poster.tape_width)
pub live tape = @finished_tape + tape_along([pen.stroke], studio.poster.tape_width)

live words = split(letters_of(studio.poster.text))
pub live layout = compose(@words, @tape, studio.poster.sheet())

pub live tickets = if studio.poster.has_upright_tickets {
  tickets_of(@layout).map(ticket => turn_upright(ticket, @tape, @layout.room))
} else {
  tickets_of(@layout)
}

pub live printed = @tickets.flat_map(ticket => ticket.words)
pub live pieces = paper.pieces(@tape, @tickets.map(ticket => ticket.start))
