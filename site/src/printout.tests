import ./eye { corners_in, is_filled, top_at }
import ./geometry { Vector }
import ./lettering { Glyph }
import ./marks { inked_area, label, tag }
import ./poster { Poster }
import ./printing { printout_of, tape_of }
import ./small_print { barcode, heading_glyphs }
import ./strokes { scribbled_poster }

// The tickets are long and short, and read either way.
const orders = "two eggs on rye\nI\nתה חם מאוד\n寿司 x2\nא\nhot תה\npie\n".repeat(5)

fn tickets_on(poster: Poster, is_upright: Bool, text: Str = orders) -> List<Ticket> {
  printout_of(text, tape_of(poster), is_upright: is_upright, sheet: poster.sheet()).tickets
}

// Ink is painted over all of the paper, so a stray mark would show on the back or on other tape.
test "a ticket's tag and small print are on its own paper, face up and in plain view" (seed: u64) {
  set_time_limit(120s)
  poster = scribbled_poster(seed)
  tape = tape_of(poster)
  tickets = tickets_on(poster, each(false, true))
  for i, ticket in tickets {
    end = tickets.get(i + 1)?.start else tape.size
    letters = heading_glyphs(ticket, tape) + [label(ticket, tape)]
    shapes = corners_in(tag(ticket, tape)) + corners_in(barcode(ticket, tape))
    for mark in shapes + letters.map(it => it.middle) {
      top = top_at(mark, tape) else -1
      expect ticket.start <= top < end and tape[top].side == :face
      expect 0.0 < mark.x < F64(poster.shape.width) and 0.0 < mark.y < F64(poster.shape.height)
    }
  }
}

// This is 1 for print whose top is toward the tape's left edge, and -1 for the right edge.
fn edge_faced(glyph: Glyph, tape: [Slice]) -> Int {
  facing = Vector { x: glyph.degrees.to_radians().cos(), y: glyph.degrees.to_radians().sin() }
  at = top_at(glyph.middle + facing * 0.1, tape) else panic("a letter is off the tape")
  if facing.along(tape[at].from.forward()) > 0.0 { 1 } else { -1 }
}

// And likewise for the edge that a mark is nearer to.
fn edge_beside(mark: Vector, tape: [Slice]) -> Int {
  rib = tape[top_at(mark, tape) else panic("a mark is off the tape")].from
  if (mark - rib.left).length() < (mark - rib.right).length() { 1 } else { -1 }
}

test "small print faces as most of its ticket's letters do, with the heading on top" (seed: u64) {
  set_time_limit(120s)
  poster = scribbled_poster(seed)
  tape = tape_of(poster)
  text = "תה 600g\n600\nto תה\ngo תה חם\nתה with lemon\n{orders}"
  for ticket in tickets_on(poster, each(false, true), text: text) {
    lead = ticket.words.flat_map(it => glyphs(it, tape)).sum(it => edge_faced(it, tape))

    // In a tie, it faces as English does.
    is_toward_left = if lead == 0 { not ticket.words[0].is_turned } else { lead > 0 }
    top = if is_toward_left { 1 } else { -1 }
    heading = heading_glyphs(ticket, tape)
    expect heading.all(it => edge_faced(it, tape) == top and edge_beside(it.middle, tape) == top)
    expect corners_in(barcode(ticket, tape)).all(it => edge_beside(it, tape) == -top)
  }
}

// The selected strip's outline keeps off this area.
test "all that a ticket prints is within its inked area" (seed: u64) {
  set_time_limit(120s)
  poster = scribbled_poster(seed)
  tape = tape_of(poster)
  for ticket in tickets_on(poster, each(false, true)) {
    area = inked_area(ticket, tape, true)
    letters = ticket.words.flat_map(it => glyphs(it, tape)) + heading_glyphs(ticket, tape)
    shapes = corners_in(tag(ticket, tape)) + corners_in(barcode(ticket, tape))
    expect (shapes + letters.map(it => it.middle)).filter(it => not is_filled(it, area)) == []
  }
}

// A letter that leans over 100° either way has its top pointing more than 10° below the horizon.
fn share_upside_down(ticket: Ticket, tape: [Slice]) -> F64 {
  letters = ticket.words.flat_map(word => glyphs(word, tape))
  fallen = letters.count(it => it.degrees.to_radians().cos() < -(10.0.to_radians().sin()))
  F64(fallen) / F64(letters.size)
}

// It keeps within 9° of the way that it sets out.
fn is_nearly_straight(stretch: [Slice]) -> Bool {
  stretch.all(slice => slice.to.forward().along(stretch[0].from.forward()) > 0.988)
}

test "just the unbroken, upside-down tickets turn, and straight ones come upright" (seed: u64) {
  set_time_limit(120s)
  poster = scribbled_poster(seed)
  tape = tape_of(poster)
  readable = room.find(tape, poster.sheet())
  upright = tickets_on(poster, true)
  for i, plain in tickets_on(poster, false) {
    end = plain.words[plain.words.size - 1].end
    is_unbroken = not readable[plain.start..end].has(false)
    if is_unbroken and share_upside_down(plain, tape) > 0.5 {
      expect upright[i].words.all(it => it.is_turned)
      if is_nearly_straight(tape[plain.start..end]) {
        expect share_upside_down(upright[i], tape) < 0.5
      }
    } else {
      expect upright[i] == plain
    }
  }
}

test "a new stroke leaves turned tickets alone, up to the first one that it touches" (seed: u64) {
  set_time_limit(120s)
  poster = scribbled_poster(seed)
  earlier = Poster { ..poster, strokes: poster.strokes[..poster.strokes.size - 1] }
  readable = room.find(tape_of(poster), poster.sheet())
  was_readable = room.find(tape_of(earlier), poster.sheet())
  (before, after) = (tickets_on(earlier, true), tickets_on(poster, true))

  // The last ticket may grow onto the new tape.
  for i in 1..before.size {
    end = before[i].start
    if readable[..end] != was_readable[..end] { break }
    expect after[i - 1].words == before[i - 1].words
  }
}
