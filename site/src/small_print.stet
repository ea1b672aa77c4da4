// Draws a ticket's heading above its words, and its barcode below them. Lengths along the tape are
// in slices, and places across it are shares of the way from its middle to its upper edge.
import ./direction { small_print_direction }
import ./lettering { Baseline, Glyph }
import ./paper { svg_path }
import ./tape { Slice }
import ./tickets { Ticket }

const remarks: List<Text> = ["DINE IN", "RUSH", "TO GO", "ON THE FLY", "ALL DAY"]

// Stepping by 7 among 19 tables looks haphazard, and comes to each before it repeats one.
const tables = 19
const table_step = 7

// Both rows lie between the words and the edge of the band that room.stet keeps clear for ink.
const heading_share = 0.64
const barcode_top = -0.56
const barcode_foot = -0.77

// Each row starts a little way in from the edge of its first slice. So a heading's letter, which is
// one slice wide, has its middle a little past that of its slice.
const inset = 0.2
const letter_middle = inset + 0.5

// A bar is one to three of these thick, and the gap after it is one or two of its own.
const thinnest_bar = 0.2
const thinnest_gap = 0.22

// No bar starts in the last of these, so that even the thickest ends within them.
const barcode_slices = 16

// Where the heading or the barcode goes.
data Row { baseline: Baseline, slices: Int }

fn fits(ticket: Ticket, slices: Int) -> Bool { slices < ticket.clear_slices }

// Returns none if a row of this length doesn't fit.
fn row_of(ticket: Ticket, slices: Int) -> Row? {
  if not fits(ticket, slices) { return none }

  // Small print is lined up with the first letter. On a short turned ticket it would then run over
  // the perforation, so there it slides back past the tag.
  first = ticket.words[0]
  from = if first.is_turned {
    max(first.first_letter() - slices, ticket.start + 1)
  } else {
    first.first_letter()
  }

  // Small print reads from left to right, so to face the way that Hebrew does, it ends at the tag.
  is_turned = first.is_turned != (small_print_direction(ticket.words) == :right_to_left)
  Row {
    baseline: Baseline { origin: if is_turned { from + slices } else { from }, is_turned },
    slices,
  }
}

// A heading's last letter leans onto one more slice, so each row is given one to spare.
fn Row.run(self) -> (Int, Int) {
  origin = @baseline.origin
  if @baseline.is_turned { (origin - @slices - 1, origin) } else { (origin, origin + @slices + 1) }
}

// The slices that the heading and the barcode take, each from one index up to another.
pub fn runs_taken(ticket: Ticket) -> List<(Int, Int)> {
  [heading(ticket).size, barcode_slices].filter_map(slices => row_of(ticket, slices)?.run())
}

// A heading takes one slice for each letter, and leaves out the parts that wouldn't fit whole.
fn heading(ticket: Ticket) -> Text {
  number = ticket.number
  seating = "TABLE {number * table_step % tables + 1}"
  var text = ""
  for part in [seating, remarks[(number - 1) % remarks.size], time_of(number)] {
    longer = if text.is_empty() { part } else { "{text} * {part}" }
    if not fits(ticket, longer.size) { break }
    text = longer
  }

  text
}

// Orders come in every three minutes from noon.
fn time_of(number: Int) -> Text {
  minutes = 12 * 60 + number * 3
  "{minutes / 60 % 24}:{(minutes % 60).zero_pad(2)}"
}

pub fn heading_glyphs(ticket: Ticket, tape: [Slice]) -> List<Glyph> {
  text = heading(ticket)
  row = row_of(ticket, text.size) else return []
  List.filled_by(text.size, i => {
    row.baseline.glyph(text[i..i + 1], tape, F64(i) + letter_middle, share: heading_share)
  })
}

pub fn barcode(ticket: Ticket, tape: [Slice]) -> Text {
  row = row_of(ticket, barcode_slices) else return ""
  var bars = "", at = inset, bar = ticket.number
  while at < F64(barcode_slices - 1) {
    (thickness, gap) = bar_and_gap(bar)
    (near, far) = (row.baseline.rib(tape, at), row.baseline.rib(tape, at + thickness))
    corners = [
      near.at(barcode_top),
      far.at(barcode_top),
      far.at(barcode_foot),
      near.at(barcode_foot),
    ]
    bars.add(svg_path(corners) + "Z")
    at += thickness + gap
    bar += 1
  }

  bars
}

// A barcode encodes nothing. Its bars repeat after 7 and its gaps after 5, so together they look
// irregular, and each ticket starts at its own number.
fn bar_and_gap(bar: Int) -> (F64, F64) {
  (thinnest_bar * F64(1 + bar * bar % 7 % 3), thinnest_gap * F64(1 + bar % 5 % 2))
}
