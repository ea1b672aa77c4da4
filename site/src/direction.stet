// Which way print faces on the tape. A word goes by its own letters, or failing that by its line,
// and a ticket's small print goes by its printed words. The queue follows the text field instead,
// whose rule is in bidi.stet.
import unicode
import ./layout { Printed }
import ./words { Word }

// Words of the two directions face opposite edges, so that both are in order along the tape.
pub type Direction = left_to_right | right_to_left

// Which way a letter is read. Punctuation and emoji have no way of their own.
pub type Reading = left_to_right | right_to_left | digit | neutral

pub fn reading_of(letter: Str) -> Reading {
  for c in letter.chars {
    // N'Ko and Adlam write even their numbers from right to left.
    if unicode.is_digit(c) {
      return if unicode.script(c) is :nko | :adlam { :right_to_left } else { :digit }
    }

    if unicode.is_letter(c) {
      return if is_in_right_to_left_block(c) { :right_to_left } else { :left_to_right }
    }
  }

  :neutral
}

// Unicode keeps these ranges for scripts that are read from right to left.
pub fn is_in_right_to_left_block(c: Char) -> Bool {
  Int(c) is 0x590..=0x8ff | 0xfb1d..=0xfdff | 0xfe70..=0xfeff | 0x10800..=0x10fff
    | 0x1e800..=0x1efff
}

// Returns none for a word that has no direction of its own, such as an emoji, "600" or "x6".
fn word_direction(letters: [Text]) -> Direction? {
  if letters.any(letter => reading_of(letter) == :right_to_left) { return :right_to_left }
  if letters.any(letter => reading_of(letter) == :digit) { return none }
  if letters.any(letter => reading_of(letter) == :left_to_right) { :left_to_right } else { none }
}

spec fn has_right_to_left_word(words: [Word]) -> Bool {
  any word in words { word_direction(word.letters) == Direction.right_to_left }
}

// The line that goes on from the word at `start` goes the way that most of its letters do. Only
// words that have a direction count, and without one of those this returns none.
fn line_direction(words: [Word], start: Size) -> Direction? {
  claim has_right_to_left_word(words) or result != Direction.right_to_left

  var lead: Int? = none
  for i in start..words.size {
    if i > start and words[i].after == :new_ticket { break }
    own = word_direction(words[i].letters) else continue
    size = words[i].letters.size
    lead = (lead else 0) + if own == :right_to_left { size } else { -size }
  }

  if (try lead) > 0 { :right_to_left } else { :left_to_right }
}

// A word that has no direction of its own goes the way of its line, or a 6 could be read as 9.
pub fn with_directions(words: [Word]) -> List<Word> {
  claim result.size == words.size and every i, word in result {
    word.after == words[i].after and word.letters == words[i].letters
  }

  claim result.flat_map(word => word.letters) == words.flat_map(word => word.letters)

  // In a text that has nothing right-to-left, no word is turned round or mirrored.
  claim has_right_to_left_word(words) or every word in result { word.direction == :left_to_right }

  // A line of only such words goes the way of the one above. Those at the top go by the first below
  // that has a direction.
  first = words.find_where(word => word_direction(word.letters) is not none) else 0
  var of_line = line_direction(words, first) else Direction.left_to_right
  var directed = List<Word>()
  for i, word in words {
    invariant has_right_to_left_word(words) or of_line == :left_to_right

    if word.after == :new_ticket { of_line = line_direction(words, i) else of_line }
    directed.push(Word { ..word, direction: word_direction(word.letters) else of_line })
  }

  directed
}

// Small print goes the way of most of its ticket's printed letters. Unlike a line, it counts the
// words that took their line's direction, and leaves out any that are queued.
pub fn small_print_direction(printed: [Printed]) -> Direction {
  right_to_left = printed.filter(it => it.word.direction == :right_to_left)
  if right_to_left.sum(it => it.word.letters.size) * 2 > printed.sum(it => it.word.letters.size) {
    :right_to_left
  } else {
    :left_to_right
  }
}
