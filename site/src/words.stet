// Cuts a text into the words that are printed, each of which is kept in one piece.
import unicode

// What stands between a word and the one before it. Each line of the text is a ticket.
pub type Break = no_space | space | new_ticket

// A letter is what a reader sees as one character, such as "é" or a whole emoji.
pub data Word { after: Break, letters: List<Text> }

pub fn Word.text(self) -> Text { @letters.join("") }

// The printer has a fixed pitch, so a word's width is a count of columns.
pub fn Word.columns(self) -> Int { @letters.sum(letter => columns_of(letter)) }

pub fn columns_of(letter: Str) -> Int { unicode.display_width(letter).clamp(1, 2) }

pub fn letters_of(text: Str) -> List<Text> {
  var letters = List<Text>()
  for letter in unicode.graphemes(text) { letters.push(letter) }
  letters
}

pub spec fn without_spacing(letters: [Text]) -> [Text] {
  letters.filter(letter => not is_spacing(letter))
}

pub fn split(letters: [Text]) -> List<Word> {
  // Every letter but the spacing is in a word, once and in order.
  claim result.flat_map(word => word.letters) == without_spacing(letters)

  var words = List<Word>()
  var pending: Break? = :new_ticket
  for at, letter in letters {
    invariant words.flat_map(word => word.letters) == without_spacing(letters[..at])

    if is_spacing(letter) {
      pending = if ends_line(letter) { :new_ticket } else { pending else :space }
      continue
    }

    var word = Word { after: pending else :no_space, letters: [] }
    if pending is none and not stands_alone(letter) and words.pop() is some(last) { word = last }
    word.letters.push(letter)
    words.push(word)
    pending = none
  }

  words
}

// Writes words out again, with a line for each ticket.
pub fn join(words: [Word]) -> Text {
  var text = ""
  for i, word in words {
    if i > 0 { text.add(separator(word.after)) }
    text.add(word.text())
  }

  text
}

table separator(between: Break) -> Str {
  :no_space   => ""
  :space      => " "
  :new_ticket => "\n"
}

// Control characters count as spacing, since they have no shape and an SVG file can't hold them.
pub fn is_spacing(letter: Str) -> Bool {
  unicode.trim(letter).is_empty() or letter < " " or letter is "\u{200b}" | "\u{feff}"
}

fn ends_line(letter: Str) -> Bool { letter is "\n" | "\r\n" | "\r" | "\u{2028}" | "\u{2029}" }

// Chinese and Japanese have no spaces, and a line of either may break before any character.
fn stands_alone(letter: Str) -> Bool {
  letter.chars.any(c => unicode.script(c) is :han | :hiragana | :katakana)
}
