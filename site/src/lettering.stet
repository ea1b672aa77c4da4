// Stands each letter of a printed word on its own slices of the tape.
import ./geometry { Vector }
import ./layout { Printed, holds_letters, slices_per_column }
import ./letters { columns_of }
import ./scripts
import ./tape { Rib, Slice }

// A column is a quarter of the tape's width, and a fixed-pitch letter is 0.6 of its size wide.
pub fn type_size(tape_width: F64) -> F64 { tape_width / 4.0 / 0.6 }

pub data Glyph { letter: Text, middle: Vector, degrees: F64 }

pub fn Glyph.transform(self) -> Text {
  "translate({@middle.x.to_fixed(1)} {@middle.y.to_fixed(1)}) rotate({@degrees.to_fixed(1)})"
}

// Where some print begins on the tape, and whether it runs against the tape from there.
pub data Baseline { origin: Int, is_turned: Bool }

pub fn baseline_of(printed: Printed) -> Baseline {
  Baseline { origin: printed.first_letter(), is_turned: printed.is_turned }
}

// The line across the tape that's `along` slices on, with its left end where the print's top is.
pub fn Baseline.rib(self, tape: [Slice], along: F64) -> Rib {
  if @is_turned { return rib_at(tape, F64(@origin) - along).reversed() }
  rib_at(tape, F64(@origin) + along)
}

pub fn Baseline.glyph(self, letter: Str, tape: [Slice], along: F64, share: F64 = 0.0) -> Glyph {
  rib = @rib(tape, along)
  Glyph { letter, middle: rib.at(share), degrees: rib.forward().degrees() }
}

// The slices from `from` up to `to`.
pub spec data Run { from: Int, to: Int }

// The letters of the insert that this one is in, from one index up to another. Any other letter is
// a span by itself.
fn span_around(inserts: [Bool], at: Int) -> (Size, Size) {
  require 0 <= at < inserts.size
  claim result.0 <= at < result.1 <= inserts.size
  claim if inserts[at] {
    every i in result.0..result.1 { inserts[i] }
      and (result.0 == 0 or not inserts[result.0 - 1])
      and (result.1 == inserts.size or not inserts[result.1])
  } else {
    result == (at, at + 1)
  }

  var from = at, to = at + 1
  if not inserts[at] { return (from, to) }
  while from > 0 and inserts[from - 1] { from -= 1 }
  while to < inserts.size and inserts[to] { to += 1 }
  (from, to)
}

// A letter has three slices for each of its columns, straight after those of the letters before it.
// An insert keeps its place in the word, but is set last letter first.
pub spec fn run_of(printed: Printed, letter: Int) -> Run {
  letters = printed.word.letters
  (from, to) = span_around(printed.word.inserts(), letter)
  near = 3 * (
    letters[..from].sum(it => columns_of(it)) + letters[letter + 1..to].sum(it => columns_of(it))
  )
  far = near + 3 * columns_of(letters[letter])
  origin = printed.first_letter()
  if printed.is_turned {
    Run { from: origin - far, to: origin - near }
  } else {
    Run { from: origin + near, to: origin + far }
  }
}

// Whether a point is halfway along these slices, and halfway across the tape.
pub spec fn is_centered(middle: Vector, run: Run, tape: [Slice]) -> Bool {
  at = (run.from + run.to) / 2
  if at < 0 or at >= tape.size { return false }
  share = if (run.from + run.to) % 2 == 0 { 0.0 } else { 0.5 }
  left = tape[at].from.left.toward(tape[at].to.left, share)
  right = tape[at].from.right.toward(tape[at].to.right, share)
  identical(middle, left.toward(right, 0.5)) or identical(middle, right.toward(left, 0.5))
}

pub fn glyphs(printed: Printed, tape: [Slice]) -> List<Glyph> {
  // There's one glyph for each letter, in order, in the middle of that letter's own slices.
  claim result.size == printed.word.letters.size
  claim every i, glyph in result { scripts.is_form_of(glyph.letter, printed.word.letters[i]) }
  claim every i, glyph in result { is_centered(glyph.middle, run_of(printed, i), tape) }

  // Only a right-to-left word has letters that are joined or mirrored.
  claim printed.word.direction == :right_to_left
    or every i, glyph in result { glyph.letter == printed.word.letters[i] }

  letters = printed.word.letters
  is_right_to_left = printed.word.direction == :right_to_left
  inserts = printed.word.inserts()
  var found = List<Glyph>(), passed = 0
  for i, letter in letters {
    invariant found.size == i and passed == letters[..i].sum(it => columns_of(it))
    invariant every k, glyph in found { scripts.is_form_of(glyph.letter, letters[k]) }
    invariant every k, glyph in found { is_centered(glyph.middle, run_of(printed, k), tape) }

    (first, end) = span_around(inserts, i)
    column = passed
      - letters[first..i].sum(it => columns_of(it))
      + letters[i + 1..end].sum(it => columns_of(it))
    (near, far) = (column * slices_per_column, (column + columns_of(letter)) * slices_per_column)
    origin = printed.first_letter()
    (from, to) = if printed.is_turned {
      (origin - far, origin - near)
    } else {
      (origin + near, origin + far)
    }

    prove run_of(printed, i) == Run { from, to }
    middle = rib_in(tape[(from + to) / 2], if (from + to) % 2 == 0 { 0.0 } else { 0.5 })
    rib = if printed.is_turned { middle.reversed() } else { middle }
    found.push(Glyph {
      letter: if is_right_to_left { scripts.shaped(letters, i) } else { letter },
      middle: rib.at(0.0),
      degrees: rib.forward().degrees(),
    })

    passed += columns_of(letter)
  }

  // Letters always go the way of the baseline, so right-to-left ones face the other edge.
  if is_right_to_left { found.map(glyph => glyph.turned()) } else { found }
}

// Turned or not, a word's letters keep to its slices.
pub proof fn letters_keep_to_their_word(printed: Printed, letter: Size) {
  require holds_letters(printed) and letter < printed.word.letters.size

  spec run = run_of(printed, letter)
  claim printed.start <= run.from and run.from + 3 <= run.to and run.to <= printed.end
}

// They follow one another the way that it runs, but for two in one insert, which go the other way.
pub proof fn letters_keep_their_order(printed: Printed, earlier: Size, later: Size) {
  require earlier < later < printed.word.letters.size

  spec letters = printed.word.letters
  spec inserts = printed.word.inserts()
  spec is_one_insert = every i in earlier..=later { inserts[i] }
  claim if printed.is_turned == is_one_insert {
    run_of(printed, earlier).to <= run_of(printed, later).from
  } else {
    run_of(printed, later).to <= run_of(printed, earlier).from
  }

  // The two are in the same span, or the earlier one's ends before the later one's begins.
  spec first = span_around(inserts, earlier)
  spec second = span_around(inserts, later)
  if is_one_insert {
    columns_add_up(letters, earlier + 1, later, first.1)
  } else {
    prove first.1 <= second.0
    columns_add_up(letters, earlier, earlier + 1, first.1)
  }
}

proof fn columns_add_up(letters: [Text], from: Int, at: Int, to: Int) {
  require 0 <= from <= at <= to <= letters.size
  claim letters[from..to].sum(it => columns_of(it))
    == letters[from..at].sum(it => columns_of(it)) + letters[at..to].sum(it => columns_of(it))
}

pub fn Glyph.upright(self) -> Glyph {
  if @is_upside_down() { @turned() } else { self }
}

pub fn Glyph.is_upside_down(self) -> Bool { 100.0 < @degrees < 260.0 }

fn Glyph.turned(self) -> Glyph {
  Glyph { ..self, degrees: (@degrees + 180.0).floor_mod(360.0) }
}

// The line across the tape at `position`, which counts slices and parts of one.
fn rib_at(tape: [Slice], position: F64) -> Rib {
  rib_in(tape[position.floor().to_int_clamped()], position - position.floor())
}

fn rib_in(slice: Slice, share: F64) -> Rib {
  Rib {
    left: slice.from.left.toward(slice.to.left, share),
    right: slice.from.right.toward(slice.to.right, share),
  }
}
