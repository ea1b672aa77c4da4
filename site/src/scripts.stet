// Keeps the numbers and Latin names of a right-to-left word in their own order, mirrors its signs
// and joins its Arabic letters. Letters are set one at a time, so the browser does none of that.
import unicode
import ./direction { reading_of }
import ./mirrors { mirrored }

const joiner = "\u{200d}"
const non_joiner = "\u{200c}"

// An insert is a number or a Latin name in a right-to-left word, and is read against the rest of
// it. This tells which of such a word's letters are in one.
pub fn inserts(letters: [Text]) -> List<Bool> {
  claim result.size == letters.size
  claim every at, letter in letters {
    match reading_of(letter) {
      :right_to_left => not result[at]
      :left_to_right | :digit => result[at]
      :neutral => true
    }
  }

  List.filled_by(letters.size, at => is_inserted(letters, at))
}

fn is_inserted(letters: [Text], at: Int) -> Bool {
  if not is_filling(letters[at]) { return reads_left_to_right(letters[at]) }

  // A sign goes with its number, as in "50%", and so does punctuation inside it, as in "3.50".
  beside = letters[max(at - 1, 0)..min(at + 2, letters.size)]
  if is_sign(letters[at]) and beside.any(it => reading_of(it) == :digit) { return true }
  before = letters[..at].last_where(it => not is_filling(it)) else return false
  after = letters[at..].first_where(it => not is_filling(it)) else return false
  reads_left_to_right(before) and reads_left_to_right(after)
}

fn reads_left_to_right(letter: Str) -> Bool { reading_of(letter) is :left_to_right | :digit }

// Whatever is mirrored goes the way of its word. In an insert, "≤" would say the opposite, and a
// pair of brackets could be half in it.
fn is_filling(letter: Str) -> Bool {
  reading_of(letter) == :neutral and mirrored(letter) == letter
}

fn is_sign(letter: Str) -> Bool {
  letter is "%" | "\u{66a}" | "‰" | "°" | "#"
    or letter.chars.any(c => unicode.category(c) == :currency_symbol)
}

// Whether `shown` is this letter, with at most an invisible joiner on either side, or its mirror
// image.
pub spec fn is_form_of(shown: Str, letter: Str) -> Bool {
  shown == letter
    or shown == joiner + letter
    or shown == letter + joiner
    or shown == joiner + letter + joiner
    or shown == mirrored(letter)
}

// How a letter of a right-to-left word looks. An Arabic letter's shape depends on its neighbors,
// which an invisible joiner stands in for.
pub fn shaped(letters: [Text], at: Int) -> Text {
  claim is_form_of(result, letters[at])

  if mirrored(letters[at]) != letters[at] { return mirrored(letters[at]) }
  before = if at > 0 and are_joined(letters[at - 1], letters[at]) { joiner } else { "" }
  after = if at + 1 < letters.size and are_joined(letters[at], letters[at + 1]) {
    joiner
  } else {
    ""
  }

  "{before}{letters[at]}{after}"
}

fn are_joined(first: Str, second: Str) -> Bool {
  first.chars.any(c => joining_of(c) == :both_ways)
    and not first.contains(non_joiner)
    and second.chars.any(c => joining_of(c) != :apart)
}

type Joining = apart | to_previous | both_ways

// The codes are from Unicode's ArabicShaping.txt.
fn joining_of(c: Char) -> Joining {
  if not unicode.is_letter(c) { return :apart }
  match Int(c) {
    0x621 | 0x674 | 0x6e5 | 0x6e6 | 0x887 | 0x8ad | 0x8c9 => :apart
    0x622..=0x625 | 0x627 | 0x629 | 0x62f..=0x632 | 0x648 | 0x671..=0x677 => :to_previous
    0x688..=0x699 | 0x6c0 | 0x6c3..=0x6cb | 0x6cd | 0x6cf | 0x6d2..=0x6ef => :to_previous
    0x759..=0x75b | 0x76b | 0x76c | 0x771 | 0x773 | 0x774 | 0x778 | 0x779 => :to_previous
    0x870..=0x882 | 0x88e | 0x8aa..=0x8ae | 0x8b1 | 0x8b2 | 0x8b9 => :to_previous
    0x620..=0x6ff | 0x750..=0x77f | 0x870..=0x8ff => :both_ways
    else => :apart
  }
}

expect shaped(["س", "ل", "ا", "م"], 1) == "{joiner}ل{joiner}"
expect shaped(["س", "ل", "ا", "م"], 2) == "{joiner}ا"
expect shaped(["p", "i", "e"], 1) == "i"
