// These tests look at the result as an eye would, without the overlap test that the layout uses.
import ./eye { top_at }
import ./patterns { Pattern }
import ./poster { TapeWidth, tape_along, untucked }
import ./printing { printout_of, tape_of, tape_through, wide_sheet }
import ./quad { Bounds }
import ./queue
import ./strokes { scribbled_poster, through }
import ./tape { lay }
import ./words { Break }

fn corners_of(glyph: Glyph, width: F64) -> List<Vector> {
  forward = Vector { x: glyph.degrees.to_radians().cos(), y: glyph.degrees.to_radians().sin() }
  (along, up) = (forward * (width * 0.1), forward.quarter_turn_left() * (width * 0.17))
  [along + up, along - up, up - along, -along - up].map(corner => glyph.middle + corner)
}

fn expect_legible(tape: [Slice], width: F64, sheet: Bounds = wide_sheet) {
  text = "a bowl of soup, to go\n".repeat(20)
  plain = printout_of(text, tape, sheet: sheet).printed()
  upright = printout_of(text, tape, is_upright: true, sheet: sheet).printed()
  for printed in plain + upright.filter(it => it.is_turned) {
    word = glyphs(printed, tape)
    for corner in word.flat_map(glyph => corners_of(glyph, width)) {
      top = top_at(corner, tape) else -1
      expect printed.start <= top < printed.end and tape[top].side == :face
      expect 0.0 < corner.x < F64(sheet.right) and 0.0 < corner.y < F64(sheet.bottom)
    }

    for i in 1..word.size {
      expect (word[i].middle - word[i - 1].middle).length() > width * 0.249
    }
  }
}

test "on any scribble, each letter is clear of the next, on paper that's in plain view" (
  points: [(u8, u8); 8],
) {
  set_time_limit(120s)
  expect_legible(lay(through(points.map(((x, y)) => (Int(x) * 4, Int(y) * 3))), 60.0), 60.0)
}

test "on each pattern, at any width, each letter is clear of the next and in plain view" {
  width: TapeWidth = each(30, 60, 96)
  expect_legible(tape_along(untucked(each(Pattern.all).strokes(:wide)), width), F64(width))
}

test "where strokes cross, each letter is clear of the next and in plain view" (seed: u64) {
  set_time_limit(120s)
  poster = scribbled_poster(seed)
  expect_legible(tape_of(poster), F64(poster.tape_width), sheet: poster.sheet())
}

// Wide letters, words with no gap between them, and lines that are right-to-left in whole or part.
const medley = "two eggs on rye\na🥧b to go\nתה חם מאוד\n寿司 x2\nI\nhot תה please\n6 כוסות תה\n"

// `way` is 1 if whoever reads the letter goes on along the tape, and -1 if they go back.
data Seen { letter: Text, slice: Int, way: Int }

fn as_seen(glyph: Glyph, tape: [Slice]) -> Seen {
  facing = Vector { x: glyph.degrees.to_radians().cos(), y: glyph.degrees.to_radians().sin() }
  is_in_hebrew = "א" <= glyph.letter <= "ת" or glyph.letter == "6"
  onward = if is_in_hebrew { -facing } else { facing }

  // A wide letter's very middle is on the line between two slices.
  at = top_at(glyph.middle + onward * 0.1, tape) else panic("a letter is off the tape")
  way = if onward.along(tape[at].from.forward()) > 0.0 { 1 } else { -1 }
  Seen { letter: glyph.letter, slice: at, way }
}

fn expect_in_order(tape: [Slice], is_upright: Bool, sheet: Bounds = wide_sheet) {
  text = medley.repeat(6)
  shown = printout_of(text, tape, is_upright: is_upright, sheet: sheet)
  lines = shown.tickets.map(ticket => ticket.words.flat_map(word => glyphs(word, tape)))

  var reading = List<Text>()
  for line in lines {
    seen = line.map(glyph => as_seen(glyph, tape))
    way = seen[0].way
    expect seen.all(it => it.way == way)
    reading.push(seen.sorted_by(it => it.slice * way).map(it => it.letter).join(""))
  }

  // What's read on the tape and then in the queue is the text itself, line for line.
  is_new_line = not lines.is_empty() and shown.queue.first()?.after == Break.new_ticket
  queued = (if is_new_line { "\n" } else { "" }) + queue.join(shown.queue)
  expect reading.join("\n") + queued.replace(" ", "") == text.trim().replace(" ", "")
}

test "on any scribble, each ticket reads in order the way that its letters face" (
  points: [(u8, u8); 6],
) {
  set_time_limit(120s)
  tape = lay(through(points.map(((x, y)) => (Int(x) * 4, Int(y) * 3))), 60.0)
  for is_upright in [false, true] { expect_in_order(tape, is_upright) }
}

test "on each pattern, at any width, each ticket reads in order the way that its letters face" {
  width: TapeWidth = each(30, 60, 96)
  expect_in_order(tape_along(untucked(each(Pattern.all).strokes(:wide)), width), each(false, true))
}

test "where strokes cross, each ticket reads in order the way its letters face" (seed: u64) {
  set_time_limit(120s)
  poster = scribbled_poster(seed)
  tape = tape_of(poster)
  for is_upright in [false, true] { expect_in_order(tape, is_upright, sheet: poster.sheet()) }
}

test "a wide letter takes two columns" {
  tape = tape_through([[(100, 100), (500, 100)]])
  word = glyphs(printout_of("a🥧b", tape).printed()[0], tape)
  expect word.map(glyph => glyph.middle.x.to_fixed(1)) == ["171.5", "194.0", "216.5"]
}

test "Hebrew is upright on tape that runs from right to left" {
  tape = tape_through([[(500, 100), (100, 100)]])
  word = glyphs(printout_of("תה", tape).printed()[0], tape)
  expect word.map(glyph => glyph.letter) == ["ת", "ה"]
  expect word.map(glyph => glyph.transform())
    == ["translate(428.5 100.0) rotate(0.0)", "translate(413.5 100.0) rotate(0.0)"]
}

test "a pepper takes two columns, even without the mark that asks for a picture" {
  tape = tape_through([[(100, 100), (500, 100)]])
  word = glyphs(printout_of("a\u{1f336}b", tape).printed()[0], tape)
  expect word.map(glyph => glyph.middle.x.to_fixed(1)) == ["171.5", "194.0", "216.5"]
}
