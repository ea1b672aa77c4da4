// What's on the sheet at this moment, which includes a stroke that's still being drawn or
// dragged.
import ./letters { letters_of }
import ./paper
import ./pen
import ./poster { Strip, tape_along, untucked }
import ./printout { print }
import ./replay
import ./selection
import ./studio
import ./words { split }

pub live width = F64(studio.poster.tape_width)

// While a strip is dragged, its new path stands in for the one in the poster.
live dragged: List<Strip> = if selection.drag?.path is some(path) {
  [Strip { path, is_tucked: studio.is_selected_tucked }]
} else {
  []
}

live held = if @dragged.is_empty() { none } else { selection.strip }
live below: List<Strip> = replay.strips[..(@held else replay.strips.size)]
live above: List<Strip> = if @held is some(held) { replay.strips[held + 1..] } else { [] }
pub live strokes = (@below + @dragged + @above).map(strip => strip.path)

// These are apart so that, while someone draws or drags, only that one stroke is laid again.
live tape_below = tape_along(@below, studio.poster.tape_width)
live tape_above = tape_along(@above, studio.poster.tape_width)

pub live tape = @tape_below
  + tape_along(@dragged + untucked([pen.stroke]), studio.poster.tape_width)
  + @tape_above

live words = split(letters_of(studio.poster.text))
pub live printout = print(@words, @tape, studio.poster.sheet(), studio.poster.has_upright_tickets)

pub live printed = @printout.printed()
pub live pieces = paper.pieces(@tape, @printout.tickets.map(ticket => ticket.start))
