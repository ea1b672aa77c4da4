// Stands each letter of a printed word on its own slices of the tape.
import ./geometry { Vector }
import ./layout { Printed, slices_per_column }
import ./scripts
import ./tape { Rib, Slice }
import ./words { columns_of }

// A column is a quarter of the tape's width, and a fixed-pitch letter is 0.6 of its size wide.
pub fn type_size(tape_width: F64) -> F64 { tape_width / 4.0 / 0.6 }

pub data Glyph { letter: Text, middle: Vector, degrees: F64 }

pub fn Glyph.transform(self) -> Text {
  "translate({@middle.x.to_fixed(1)} {@middle.y.to_fixed(1)}) rotate({@degrees.to_fixed(1)})"
}

// Where some print begins on the tape, and whether it runs against the tape from there.
pub data Baseline { origin: Int, is_turned: Bool }

pub fn baseline_of(printed: Printed) -> Baseline {
  Baseline { origin: printed.first_letter(), is_turned: printed.is_turned }
}

// The line across the tape that's `along` slices on, with its left end where the print's top is.
pub fn Baseline.rib(self, tape: [Slice], along: F64) -> Rib {
  if @is_turned { return rib_at(tape, F64(@origin) - along).reversed() }
  rib_at(tape, F64(@origin) + along)
}

pub fn Baseline.glyph(self, letter: Str, tape: [Slice], along: F64, share: F64 = 0.0) -> Glyph {
  rib = @rib(tape, along)
  Glyph { letter, middle: rib.at(share), degrees: rib.forward().degrees() }
}

pub fn glyphs(printed: Printed, tape: [Slice]) -> List<Glyph> {
  var found = List<Glyph>(), at = 0
  baseline = baseline_of(printed)
  letters = printed.word.letters
  for i, letter in letters {
    slices = columns_of(letter) * slices_per_column
    found.push(baseline.glyph(scripts.shaped(letters, i), tape, F64(at) + F64(slices) / 2.0))
    at += slices
  }

  // Letters always go the way of the baseline, so those that are read leftward face the other edge.
  if scripts.is_right_to_left(letters) { found.map(glyph => glyph.turned()) } else { found }
}

pub fn Glyph.upright(self) -> Glyph {
  if @is_upside_down() { @turned() } else { self }
}

pub fn Glyph.is_upside_down(self) -> Bool { 100.0 < @degrees < 260.0 }

fn Glyph.turned(self) -> Glyph {
  Glyph { ..self, degrees: (@degrees + 180.0).floor_mod(360.0) }
}

// The line across the tape at `position`, which counts slices and parts of one.
fn rib_at(tape: [Slice], position: F64) -> Rib {
  slice = tape[position.floor().to_int_clamped()]
  share = position - position.floor()
  Rib {
    left: slice.from.left.toward(slice.to.left, share),
    right: slice.from.right.toward(slice.to.right, share),
  }
}
