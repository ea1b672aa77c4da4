// Chooses a tape width to suit the words and the drawing.
import ./layout { compose }
import ./letters { letters_of }
import ./poster { Poster, TapeWidth, narrowest_tape, tape_along, widest_tape }
import ./words { split }

spec fn holds_every_word(poster: Poster, width: TapeWidth) -> Bool {
  words = split(letters_of(poster.text))
  compose(words, tape_along(poster.strips(), width), poster.sheet()).printed.size == words.size
}

// Returns the widest tape that leaves no word in the queue. Folds come and go with the width, so a
// narrower tape doesn't always hold more, and each width has to be tried.
pub fn widest_that_fits(poster: Poster) -> TapeWidth? {
  claim if result is some(width) { holds_every_word(poster, width) }
  claim every wider in (result else narrowest_tape - 1) + 1..=widest_tape {
    not holds_every_word(poster, wider)
  }

  words = split(letters_of(poster.text))
  for width in reverse narrowest_tape..=widest_tape {
    tape = tape_along(poster.strips(), width)
    if compose(words, tape, poster.sheet()).queue.is_empty() { return width }
  }

  none
}
