// Chooses a tape width to suit the words and the drawing.
import ./layout { compose }
import ./poster { Poster, TapeWidth, narrowest_tape, tape_along, widest_tape }
import ./words { letters_of, split }

// Returns the widest tape that leaves no word in the queue. Folds come and go with the width, so a
// narrower tape doesn't always hold more, and each width has to be tried.
pub fn widest_that_fits(poster: Poster) -> TapeWidth? {
  words = split(letters_of(poster.text))
  for width in reverse narrowest_tape..=widest_tape {
    tape = tape_along(poster.strokes, width)
    if compose(words, tape, poster.sheet()).queue.is_empty() { return width }
  }

  none
}
