// Draws the perforation that starts a ticket and the numbered tag that points the way to read, and
// finds all the paper that a ticket has ink on.
import ./layout { slices_per_column }
import ./lettering { Glyph, baseline_of }
import ./paper { line_along, svg_path }
import ./room { ink_share }
import ./small_print
import ./tape { Slice }
import ./tickets { Ticket }

// Each corner is a number of slices from the first letter, and a share of the way to the edge.
const tag_corners = [(-9.4, 0.4), (-3.2, 0.4), (-1.4, 0.0), (-3.2, -0.4), (-9.4, -0.4)]

// The number is near the middle of the tag, this many slices from the first letter.
const label_along = -5.9

pub fn perforation(ticket: Ticket, tape: [Slice]) -> Text {
  rib = tape[ticket.start].from
  svg_path([rib.at(ink_share), rib.at(-ink_share)])
}

pub fn tag(ticket: Ticket, tape: [Slice]) -> Text {
  baseline = baseline_of(ticket.words[0])
  svg_path(tag_corners.map(((along, share)) => baseline.rib(tape, along).at(share))) + "Z"
}

// A number is always upright, or 06 could be read as 90.
pub fn label(ticket: Ticket, tape: [Slice]) -> Glyph {
  baseline_of(ticket.words[0]).glyph(ticket.number.zero_pad(2), tape, label_along).upright()
}

// The paper that the words, the tag and any small print are on, as a shape to fill.
pub fn inked_area(ticket: Ticket, tape: [Slice], has_small_print: Bool) -> Text {
  var runs = List<(Int, Int)>()
  for it in ticket.words.sorted_by(word => word.start) {
    if runs.last() is some((_, end)) and is_only_a_space(tape[end..it.start]) {
      runs[runs.size - 1].1 = it.end
    } else {
      runs.push((it.start, it.end))
    }
  }

  if has_small_print { runs.append(small_print.runs_taken(ticket)) }
  runs.map(((from, to)) => inked_band(tape[from..to])).join("")
}

fn is_only_a_space(gap: [Slice]) -> Bool {
  gap.size <= slices_per_column and gap.all(slice => slice.end == :flat)
}

fn inked_band(slices: [Slice]) -> Text {
  svg_path(line_along(slices, ink_share) + line_along(slices, -ink_share).reversed()) + "Z"
}
