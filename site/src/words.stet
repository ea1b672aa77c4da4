// Groups a text's letters into the words that are printed, each of which is kept in one piece.
import ./direction { Direction, with_directions }
import ./letters { columns_of, ends_line, is_spacing, stands_alone }
import ./scripts

// What stands between a word and the one before it. Each line of the text is a ticket.
pub type Break = no_space | space | new_ticket

pub data Word { after: Break, letters: List<Text>, direction: Direction = :left_to_right }

// The words of a whole text, the first of which starts a ticket.
pub type Words = List<Word> where it.is_empty() or it[0].after == :new_ticket

pub fn Word.text(self) -> Text {
  claim result == spelling(self)

  @letters.join("")
}

pub spec fn spelling(word: Word) -> [u8] { word.letters.flat_map(letter => letter.bytes) }

// Which letters are read against the rest of the word.
pub fn Word.inserts(self) -> List<Bool> {
  claim result.size == @letters.size
  claim @direction == :right_to_left or not result.has(true)

  match @direction {
    :right_to_left => scripts.inserts(@letters)
    :left_to_right => List.filled(@letters.size, false)
  }
}

// The printer has a fixed pitch, so a word's width is a count of columns.
pub fn Word.columns(self) -> Int { @letters.sum(letter => columns_of(letter)) }

pub spec fn without_spacing(letters: [Text]) -> [Text] {
  letters.filter(letter => not is_spacing(letter))
}

// A word starts after spacing, or at a letter that stands alone, and nowhere else.
spec fn starts_word(letters: [Text], at: Int) -> Bool {
  0 <= at < letters.size
    and not is_spacing(letters[at])
    and (at == 0 or is_spacing(letters[at - 1]) or stands_alone(letters[at]))
}

spec fn word_starts(letters: [Text], end: Int) -> [Int] {
  claim every at in result { at < end and starts_word(letters, at) }

  range_list(0, end).filter(at => starts_word(letters, at))
}

spec fn has_line_break(letters: [Text], from: Int, to: Int) -> Bool {
  0 <= from and to <= letters.size and any at in from..to { ends_line(letters[at]) }
}

// Whether these are the words of the first `size` letters. There's one for each start, and it goes
// on until the next spacing or letter that stands alone.
pub spec fn are_words_of(words: [Word], letters: [Text], size: Int) -> Bool {
  starts = word_starts(letters, size)
  size <= letters.size and words.size == starts.size and every i, word in words {
    (start, end) = (starts[i], starts[i] + word.letters.size)
    start < end <= size
      and word.letters == letters[start..end]
      and every at in start + 1..end { not ends_word(letters[at]) }
      and (end == size or ends_word(letters[end]))
      and word.after == break_before(letters, starts, i)
  }
}

spec fn ends_word(letter: Str) -> Bool { is_spacing(letter) or stands_alone(letter) }

// The first word of each line starts a ticket, and no other word does.
spec fn break_before(letters: [Text], starts: [Int], word: Int) -> Break {
  if word == 0 or has_line_break(letters, starts[word - 1], starts[word]) { return :new_ticket }
  if is_spacing(letters[starts[word] - 1]) { :space } else { :no_space }
}

pub fn split(letters: [Text]) -> Words {
  // The words end just where the text's do, and each line is one ticket.
  claim are_words_of(result, letters, letters.size)

  // Every letter but the spacing is in a word, once and in order.
  claim result.flat_map(word => word.letters) == without_spacing(letters)

  var words = List<Word>()
  var pending: Break? = :new_ticket
  for at, letter in letters {
    invariant words.flat_map(word => word.letters) == without_spacing(letters[..at])
    invariant are_words_of(words, letters, at)

    // Nothing is pending just while the last word can still grow.
    invariant (pending is none) == (at > 0 and not is_spacing(letters[at - 1]))
    invariant every i, word in words {
      (word_starts(letters, at)[i] + word.letters.size == at)
        == (pending is none and i == words.size - 1)
    }

    invariant if pending is some(between) {
      between == break_before(letters, word_starts(letters, at) + [at], words.size)
    }

    invariant if pending is none {
      words.size > 0 and not has_line_break(letters, word_starts(letters, at)[words.size - 1], at)
    }

    prove word_starts(letters, at + 1)
      == word_starts(letters, at) + if starts_word(letters, at) { [at] } else { [] }

    if is_spacing(letter) {
      pending = if ends_line(letter) { :new_ticket } else { pending else :space }
      continue
    }

    var word = Word { after: pending else :no_space, letters: [] }
    if pending is none and not stands_alone(letter) and words.pop() is some(last) { word = last }
    word.letters.push(letter)
    words.push(word)
    pending = none
  }

  with_directions(words)
}
