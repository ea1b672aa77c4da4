// Stands each letter of a printed word on its own slices of the tape.
import ./geometry { Vector }
import ./layout { Printed, holds_letters, slices_per_column }
import ./scripts
import ./tape { Rib, Slice }
import ./words { columns_of }

// A column is a quarter of the tape's width, and a fixed-pitch letter is 0.6 of its size wide.
pub fn type_size(tape_width: F64) -> F64 { tape_width / 4.0 / 0.6 }

pub data Glyph { letter: Text, middle: Vector, degrees: F64 }

pub fn Glyph.transform(self) -> Text {
  "translate({@middle.x.to_fixed(1)} {@middle.y.to_fixed(1)}) rotate({@degrees.to_fixed(1)})"
}

// Where some print begins on the tape, and whether it runs against the tape from there.
pub data Baseline { origin: Int, is_turned: Bool }

pub fn baseline_of(printed: Printed) -> Baseline {
  Baseline { origin: printed.first_letter(), is_turned: printed.is_turned }
}

// The line across the tape that's `along` slices on, with its left end where the print's top is.
pub fn Baseline.rib(self, tape: [Slice], along: F64) -> Rib {
  if @is_turned { return rib_at(tape, F64(@origin) - along).reversed() }
  rib_at(tape, F64(@origin) + along)
}

pub fn Baseline.glyph(self, letter: Str, tape: [Slice], along: F64, share: F64 = 0.0) -> Glyph {
  rib = @rib(tape, along)
  Glyph { letter, middle: rib.at(share), degrees: rib.forward().degrees() }
}

// The slices from `from` up to `to`.
pub spec data Run { from: Int, to: Int }

// A letter has three slices for each of its columns, straight after those of the letters before it.
pub spec fn run_of(printed: Printed, letter: Int) -> Run {
  near = 3 * printed.word.letters[..letter].sum(it => columns_of(it))
  far = near + 3 * columns_of(printed.word.letters[letter])
  origin = printed.first_letter()
  if printed.is_turned {
    Run { from: origin - far, to: origin - near }
  } else {
    Run { from: origin + near, to: origin + far }
  }
}

// Whether a point is halfway along these slices, and halfway across the tape.
pub spec fn is_centered(middle: Vector, run: Run, tape: [Slice]) -> Bool {
  at = (run.from + run.to) / 2
  if at < 0 or at >= tape.size { return false }
  share = if (run.from + run.to) % 2 == 0 { 0.0 } else { 0.5 }
  left = tape[at].from.left.toward(tape[at].to.left, share)
  right = tape[at].from.right.toward(tape[at].to.right, share)
  identical(middle, left.toward(right, 0.5)) or identical(middle, right.toward(left, 0.5))
}

pub fn glyphs(printed: Printed, tape: [Slice]) -> List<Glyph> {
  // There's one glyph for each letter, in order, in the middle of that letter's own slices.
  claim result.size == printed.word.letters.size
  claim every i, glyph in result { scripts.is_form_of(glyph.letter, printed.word.letters[i]) }
  claim every i, glyph in result { is_centered(glyph.middle, run_of(printed, i), tape) }

  var found = List<Glyph>(), from = printed.first_letter()
  letters = printed.word.letters
  for i, letter in letters {
    invariant found.size == i
    invariant from
      == printed.first_letter()
        + letters[..i].sum(it => columns_of(it)) * if printed.is_turned { -3 } else { 3 }
    invariant every k, glyph in found { is_centered(glyph.middle, run_of(printed, k), tape) }

    slices = columns_of(letter) * slices_per_column
    to = if printed.is_turned { from - slices } else { from + slices }
    middle = rib_in(tape[(from + to) / 2], if (from + to) % 2 == 0 { 0.0 } else { 0.5 })
    rib = if printed.is_turned { middle.reversed() } else { middle }
    found.push(Glyph {
      letter: scripts.shaped(letters, i),
      middle: rib.at(0.0),
      degrees: rib.forward().degrees(),
    })

    from = to
  }

  // Letters always go the way of the baseline, so those that are read leftward face the other edge.
  if scripts.is_right_to_left(letters) { found.map(glyph => glyph.turned()) } else { found }
}

// Turned or not, a word's letters keep to its slices, and follow one another the way that it runs.
pub proof fn letters_keep_to_their_word(printed: Printed, letter: Size) {
  require holds_letters(printed) and letter < printed.word.letters.size

  spec run = run_of(printed, letter)
  claim printed.start <= run.from and run.from + 3 <= run.to and run.to <= printed.end
  claim every earlier in 0..letter {
    if printed.is_turned {
      run.to <= run_of(printed, earlier).from
    } else {
      run_of(printed, earlier).to <= run.from
    }
  }
}

pub fn Glyph.upright(self) -> Glyph {
  if @is_upside_down() { @turned() } else { self }
}

pub fn Glyph.is_upside_down(self) -> Bool { 100.0 < @degrees < 260.0 }

fn Glyph.turned(self) -> Glyph {
  Glyph { ..self, degrees: (@degrees + 180.0).floor_mod(360.0) }
}

// The line across the tape at `position`, which counts slices and parts of one.
fn rib_at(tape: [Slice], position: F64) -> Rib {
  rib_in(tape[position.floor().to_int_clamped()], position - position.floor())
}

fn rib_in(slice: Slice, share: F64) -> Rib {
  Rib {
    left: slice.from.left.toward(slice.to.left, share),
    right: slice.from.right.toward(slice.to.right, share),
  }
}
