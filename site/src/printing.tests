// The way from a text and some strokes to printed words, for the tests that open no page.
import ./letters { letters_of }
import ./poster { Poster, tape_along }
import ./printout { Printout, print }
import ./quad { Bounds }
import ./strokes { through }
import ./tape { Slice, lay }
import ./words { Words, split }

pub const wide_sheet = Poster {}.sheet()

pub fn words_of(text: Str) -> Words { split(letters_of(text)) }

pub fn tape_of(poster: Poster) -> List<Slice> { tape_along(poster.strips(), poster.tape_width) }

// Tape that's 60 wide, with a strip through each list of corners.
pub fn tape_through(strokes: [List<(Int, Int)>]) -> List<Slice> {
  strokes.flat_map(corners => lay(through(corners), 60.0))
}

pub fn printout_of(
  text: Str,
  tape: [Slice],
  is_upright: Bool = false,
  sheet: Bounds = wide_sheet,
) -> Printout {
  print(words_of(text), tape, sheet, is_upright)
}
