// What makes a line of text look like a restaurant's ticket: a perforation, a numbered tag that
// points the way to read, a heading and a barcode.
import ./direction { small_print_direction }
import ./layout { Layout, Printed, follow_tape, slices_per_column }
import ./lettering { Baseline, Glyph, baseline_of }
import ./paper { line_along, svg_path }
import ./room { ink_share }
import ./tape { Slice }

const remarks: List<Text> = ["DINE IN", "RUSH", "TO GO", "ON THE FLY", "ALL DAY"]
const barcode_slices = 16

// A ticket's perforation and its color of paper begin at `start`, even if its words are turned. Its
// small print has to take fewer than `clear_slices`, to stop before the paper is hidden or ends.
pub data Ticket { key number: Int, start: Int, words: List<Printed>, clear_slices: Int }

// Whether these are the words of one line, or as many of them as are printed.
pub spec fn is_one_line(words: [Printed]) -> Bool {
  not words.is_empty() and every i, it in words { (it.word.after == :new_ticket) == (i == 0) }
}

// A text's first word always starts a line.
pub spec fn starts_line(words: [Printed]) -> Bool {
  words.is_empty() or words[0].word.after == :new_ticket
}

spec fn clear_end(ticket: Ticket) -> Int {
  first = ticket.words.first() else return 0
  first.first_letter() + ticket.clear_slices
}

spec fn is_clear(ticket: Ticket, room: [Bool]) -> Bool {
  (from, to) = (clear_end(ticket) - ticket.clear_slices, clear_end(ticket))
  0 <= from <= to <= room.size and every at in from..to { room[at] }
}

pub fn tickets_of(layout: Layout) -> List<Ticket> {
  // Each printed word is on one ticket, just where the layout put it.
  claim result.flat_map(ticket => ticket.words) == layout.printed
  claim every ticket in result { follow_tape(ticket.words) }

  // Each line is one ticket. They're numbered from 1, and each starts at its first word's stub.
  claim if starts_line(layout.printed) {
    every ticket in result { is_one_line(ticket.words) }
  }

  claim every i, ticket in result {
    ticket.number == i + 1 and not ticket.words.is_empty() and ticket.start == ticket.words[0].start
  }

  claim every i in 1..result.size {
    every it in result[i - 1].words { it.end <= result[i].start }
  }

  // The slices that are left for small print can be read, and aren't the next ticket's.
  claim every ticket in result { is_clear(ticket, layout.room) }
  claim every i in 1..result.size { clear_end(result[i - 1]) <= result[i].start }

  lines = lines_of(layout.printed)
  var tickets = List<Ticket>()
  for i, line in lines {
    invariant every k, ticket in tickets {
      k + 1 == lines.size or clear_end(ticket) <= lines[k + 1][0].start
    }

    first = line[0]
    next_start = if i + 1 < lines.size { lines[i + 1][0].start } else { layout.room.size }
    rest = layout.room[first.first_letter()..next_start]
    clear_slices = rest.find(false) else rest.size
    tickets.push(Ticket { number: i + 1, start: first.start, words: line, clear_slices })
  }

  // This step keeps the proof quick.
  proof flat_map_same(tickets, ticket => ticket.words, lines, line => line)
  tickets
}

fn lines_of(printed: [Printed]) -> List<List<Printed>> {
  proved require follow_tape(printed)
  claim result.flat_map(line => line) == printed
  claim every line in result { not line.is_empty() and follow_tape(line) }
  claim every i in 1..result.size {
    every it in result[i - 1] { it.end <= result[i][0].start }
  }

  claim if starts_line(printed) {
    every line in result { is_one_line(line) }
  }

  var lines = List<List<Printed>>()
  for it in printed {
    var line = List<Printed>()
    if it.word.after != :new_ticket and lines.pop() is some(last) { line = last }
    line.push(it)
    lines.push(line)
  }

  lines
}

pub fn Ticket.perforation(self, tape: [Slice]) -> Text {
  svg_path([tape[@start].from.at(ink_share), tape[@start].from.at(-ink_share)])
}

pub fn Ticket.tag(self, tape: [Slice]) -> Text {
  // Each corner is a number of slices from the first letter, and a share of the way to the edge.
  corners = [(-9.4, 0.4), (-3.2, 0.4), (-1.4, 0.0), (-3.2, -0.4), (-9.4, -0.4)]
  baseline = baseline_of(@words[0])
  svg_path(corners.map(((along, share)) => baseline.rib(tape, along).at(share))) + "Z"
}

// A number is always upright, or 06 could be read as 90.
pub fn Ticket.label(self, tape: [Slice]) -> Glyph {
  baseline_of(@words[0]).glyph(@number.zero_pad(2), tape, -5.9).upright()
}

// Small print takes one slice for each letter, and leaves out the parts that wouldn't fit whole.
pub fn Ticket.heading(self) -> Text {
  var heading = ""
  for part in ["TABLE {@number * 7 % 19 + 1}", remarks[(@number - 1) % remarks.size], @time()] {
    longer = if heading.is_empty() { part } else { "{heading} * {part}" }
    if longer.size >= @clear_slices { break }
    heading = longer
  }

  heading
}

// Orders come in every three minutes from noon.
fn Ticket.time(self) -> Text {
  minutes = 12 * 60 + @number * 3
  "{minutes / 60 % 24}:{(minutes % 60).zero_pad(2)}"
}

pub fn Ticket.heading_glyphs(self, tape: [Slice]) -> List<Glyph> {
  heading = @heading()
  baseline = @small_print_baseline(heading.size)
  List.filled_by(heading.size, i => {
    baseline.glyph(heading[i..i + 1], tape, F64(i) + 0.7, share: 0.64)
  })
}

pub fn Ticket.barcode(self, tape: [Slice]) -> Text {
  if barcode_slices >= @clear_slices { return "" }

  baseline = @small_print_baseline(barcode_slices)
  var bars = "", at = 0.2, bar = @number
  while at < F64(barcode_slices - 1) {
    thickness = 0.2 * F64(1 + bar * bar % 7 % 3)
    (near, far) = (baseline.rib(tape, at), baseline.rib(tape, at + thickness))
    bars.add(svg_path([near.at(-0.56), far.at(-0.56), far.at(-0.77), near.at(-0.77)]) + "Z")
    at += thickness + 0.22 * F64(1 + bar % 5 % 2)
    bar += 1
  }

  bars
}

// The paper that the words, the tag and any small print are on, as a shape to fill.
pub fn Ticket.inked_area(self, tape: [Slice], has_small_print: Bool) -> Text {
  var runs = List<(Int, Int)>()
  for it in @words.sorted_by(word => word.start) {
    if runs.last() is some((_, end)) and is_only_a_space(tape[end..it.start]) {
      runs[runs.size - 1].1 = it.end
    } else {
      runs.push((it.start, it.end))
    }
  }

  for slices in [@heading().size, barcode_slices] {
    if not has_small_print or slices >= @clear_slices { continue }

    // A heading's last letter leans onto one more slice.
    baseline = @small_print_baseline(slices)
    from = if baseline.is_turned { baseline.origin - slices - 1 } else { baseline.origin }
    runs.push((from, from + slices + 1))
  }

  runs.map(((from, to)) => inked_band(tape[from..to])).join("")
}

fn is_only_a_space(gap: [Slice]) -> Bool {
  gap.size <= slices_per_column and gap.all(slice => slice.end == :flat)
}

fn inked_band(slices: [Slice]) -> Text {
  svg_path(line_along(slices, ink_share) + line_along(slices, -ink_share).reversed()) + "Z"
}

// Small print is lined up with the first letter. On a short turned ticket it would then run over
// the perforation, so there it slides back past the tag.
fn Ticket.small_print_baseline(self, slices: Int) -> Baseline {
  first = @words[0]
  from = if first.is_turned {
    max(first.first_letter() - slices, @start + 1)
  } else {
    first.first_letter()
  }

  // Small print reads from left to right, so to face the way that Hebrew does, it ends at the tag.
  is_turned = first.is_turned != (small_print_direction(@words) == :right_to_left)
  Baseline { origin: if is_turned { from + slices } else { from }, is_turned }
}
