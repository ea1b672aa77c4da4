// What makes a line of text look like a restaurant's ticket: a perforation, a numbered tag that
// points the way to read, a heading and a barcode.
import ./layout { Layout }
import ./lettering { Glyph, glyph_at, rib_at }
import ./paper { path }
import ./room { ink_share }
import ./tape { Slice }

const remarks: List<Text> = ["DINE IN", "RUSH", "TO GO", "ON THE FLY", "ALL DAY"]
const barcode_slices = 16

// The small print has to stop by `clear_until`, where the paper is hidden or the ticket ends.
pub data Ticket { key number: Int, start: Int, first_letter: Int, clear_until: Int }

pub fn tickets_of(layout: Layout) -> List<Ticket> {
  firsts = layout.printed.filter(it => it.word.after == :new_ticket)
  List.filled_by(firsts.size, i => {
    first = firsts[i]
    rest = layout.room[first.end..(firsts.get(i + 1)?.start else layout.room.size)]
    clear_until = first.end + (rest.find(false) else rest.size)
    Ticket { number: i + 1, start: first.start, first_letter: first.first_letter(), clear_until }
  })
}

pub fn Ticket.perforation(self, tape: [Slice]) -> Text {
  path([tape[@start].from.at(ink_share), tape[@start].from.at(-ink_share)])
}

pub fn Ticket.tag(self, tape: [Slice]) -> Text {
  // Each corner is a number of slices into the stub, and a share of the way to the tape's edge.
  corners = [(1.6, 0.4), (7.8, 0.4), (9.6, 0.0), (7.8, -0.4), (1.6, -0.4)]
  path(corners.map(((along, share)) => rib_at(tape, F64(@start) + along).at(share))) + "Z"
}

pub fn Ticket.label(self, tape: [Slice]) -> Glyph {
  glyph_at(@number.zero_pad(2), tape, F64(@start) + 5.1)
}

// Small print takes one slice for each letter, and leaves out the parts that wouldn't fit whole.
pub fn Ticket.heading(self) -> Text {
  var heading = ""
  for part in ["TABLE {@number * 7 % 19 + 1}", remarks[(@number - 1) % remarks.size], @time()] {
    longer = if heading.is_empty() { part } else { "{heading} * {part}" }
    if @first_letter + longer.size >= @clear_until { break }
    heading = longer
  }

  heading
}

// Orders come in every three minutes from noon.
fn Ticket.time(self) -> Text {
  minutes = 12 * 60 + @number * 3
  "{minutes / 60 % 24}:{(minutes % 60).zero_pad(2)}"
}

pub fn Ticket.heading_glyphs(self, tape: [Slice]) -> List<Glyph> {
  heading = @heading()
  List.filled_by(heading.size, i => {
    glyph_at(heading[i..i + 1], tape, F64(@first_letter + i) + 0.7, share: 0.64)
  })
}

pub fn Ticket.barcode(self, tape: [Slice]) -> Text {
  if @first_letter + barcode_slices >= @clear_until { return "" }

  var bars = "", at = 0.2, bar = @number
  while at < F64(barcode_slices - 1) {
    thickness = 0.2 * F64(1 + bar * bar % 7 % 3)
    (near, far) =
      (rib_at(tape, F64(@first_letter) + at), rib_at(tape, F64(@first_letter) + at + thickness))
    bars.add(path([near.at(-0.56), far.at(-0.56), far.at(-0.77), near.at(-0.77)]) + "Z")
    at += thickness + 0.22 * F64(1 + bar % 5 % 2)
    bar += 1
  }

  bars
}
