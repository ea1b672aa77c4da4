// What's on the sheet at this moment, which includes a stroke that's still being drawn or
// dragged.
import ./letters { letters_of }
import ./paper
import ./pen
import ./poster { Strip, tape_along, untucked }
import ./printout { print }
import ./replay
import ./selection
import ./studio
import ./words { split }

pub live width = F64(studio.poster.tape_width)

// While a strip is dragged, its new stroke stands in for the one in the poster.
live dragged: List<Strip> = if selection.drag?.stroke is some(stroke) {
  [Strip { stroke, is_tucked: studio.is_selected_tucked }]
} else {
  []
}

live held = if @dragged.is_empty() { none } else { selection.strip }
live earlier: List<Strip> = replay.strips[..(@held else replay.strips.size)]
live later: List<Strip> = if @held is some(held) { replay.strips[held + 1..] } else { [] }
pub live strips = @earlier + @dragged + @later

// These are apart so that, while someone draws or drags, only that one stroke is laid again.
live earlier_tape = tape_along(@earlier, studio.poster.tape_width)
live later_tape = tape_along(@later, studio.poster.tape_width)

pub live tape = @earlier_tape
  + tape_along(@dragged + untucked([pen.stroke]), studio.poster.tape_width)
  + @later_tape

live words = split(letters_of(studio.poster.text))
pub live printout = print(@words, @tape, studio.poster.sheet(), studio.poster.has_upright_tickets)

pub live printed = @printout.printed()
pub live pieces = paper.pieces(@tape, @printout.tickets.map(ticket => ticket.start))
