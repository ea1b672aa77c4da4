// Stands each letter of a printed word on its own slices of the tape.
import ./geometry { Vector }
import ./layout { Printed, slices_per_column }
import ./scripts
import ./tape { Rib, Slice }
import ./words { columns_of }

// A column is a quarter of the tape's width, and a fixed-pitch letter is 0.6 of its size wide.
pub fn type_size(tape_width: F64) -> F64 { tape_width / 4.0 / 0.6 }

pub data Glyph { letter: Text, middle: Vector, degrees: F64 }

pub fn Glyph.transform(self) -> Text {
  "translate({@middle.x.to_fixed(1)} {@middle.y.to_fixed(1)}) rotate({@degrees.to_fixed(1)})"
}

pub fn glyphs(printed: Printed, tape: [Slice]) -> List<Glyph> {
  var found = List<Glyph>(), at = printed.first_letter()
  letters = printed.word.letters
  for i, letter in letters {
    slices = columns_of(letter) * slices_per_column
    found.push(glyph_at(scripts.shaped(letters, i), tape, F64(at) + F64(slices) / 2.0))
    at += slices
  }

  // Letters always go the way of the tape, so those that are read leftward face its other edge.
  if scripts.is_right_to_left(letters) { found.map(glyph => glyph.turned()) } else { found }
}

// Turns a word half way round on its own slices, if it would otherwise be upside down.
pub fn upright(word: [Glyph]) -> List<Glyph> {
  if not word[word.size / 2].is_upside_down() { return word }
  List.filled_by(word.size, i => Glyph {
    ..word[word.size - 1 - i].turned(),
    letter: word[i].letter,
  })
}

fn Glyph.is_upside_down(self) -> Bool { 100.0 < @degrees < 260.0 }

fn Glyph.turned(self) -> Glyph {
  Glyph { ..self, degrees: (@degrees + 180.0).floor_mod(360.0) }
}

pub fn glyph_at(letter: Str, tape: [Slice], position: F64, share: F64 = 0.0) -> Glyph {
  rib = rib_at(tape, position)
  Glyph { letter, middle: rib.at(share), degrees: rib.forward().degrees() }
}

// The line across the tape at `position`, which counts slices and parts of one.
pub fn rib_at(tape: [Slice], position: F64) -> Rib {
  slice = tape[position.floor().to_int_clamped()]
  share = position - position.floor()
  Rib {
    left: slice.from.left.toward(slice.to.left, share),
    right: slice.from.right.toward(slice.to.right, share),
  }
}
