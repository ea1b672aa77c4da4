// Cuts a text into letters, and says of each one whether it's spacing and how wide it is. A letter
// is what a reader sees as one character, such as "é" or a whole emoji.
import unicode

// An invisible character stays with the letter that it belongs to, as an emoji's joiner does. One
// that stands by itself is left out, or it would print as a hole.
pub fn letters_of(text: Str) -> List<Text> {
  var letters = List<Text>()
  for letter in unicode.graphemes(text) {
    if is_visible(letter) { letters.push(letter) }
  }

  letters
}

pub fn is_visible(letter: Str) -> Bool { not letter.chars.all(c => is_invisible(c)) }

// These are the soft hyphen, the direction marks and the like. A zero-width space is spacing.
fn is_invisible(c: Char) -> Bool {
  unicode.is_default_ignorable(c) and not unicode.is_letter(c) and c != '\u{200b}'
}

pub fn is_spacing(letter: Str) -> Bool {
  ends_line(letter) or is_space(letter) or letter.chars.any(c => has_no_shape(c))
}

// A space may have something invisible stuck to it.
fn is_space(letter: Str) -> Bool {
  rest = unicode.trim(letter)
  rest != letter and rest.chars.all(c => is_invisible(c))
}

// These are the control characters, the zero-width space and the two codes that aren't characters.
// An SVG file can't even hold some of them.
fn has_no_shape(c: Char) -> Bool {
  c < ' ' or c is '\u{7f}'..='\u{9f}' | '\u{200b}' | '\u{fffe}' | '\u{ffff}'
}

pub fn ends_line(letter: Str) -> Bool { letter is "\n" | "\r\n" | "\r" | "\u{2028}" | "\u{2029}" }

// Chinese and Japanese have no spaces, and a line of either may break before any character.
pub fn stands_alone(letter: Str) -> Bool {
  letter.chars.any(c => unicode.script(c) is :han | :hiragana | :katakana)
}

pub fn columns_of(letter: Str) -> Int {
  // Even a letter that has no width of its own gets a place.
  claim 1 <= result <= 2

  if letter.chars.any(c => may_be_picture(c)) { return 2 }
  unicode.display_width(letter).clamp(1, 2)
}

// This has the first and last code of each range.
const emoji: List<Int> = unicode.property_ranges("Emoji") else panic("Unicode lists its emoji")

// A terminal takes many emoji as narrow, but a browser draws any that its font lacks as a picture.
// Fonts do have the early ones, such as the digits and "©".
fn may_be_picture(c: Char) -> Bool {
  if c < '\u{2300}' { return false }
  passed = emoji.partition_point(code => code < Int(c))
  passed % 2 == 1 or emoji.get(passed) == Int(c)
}
