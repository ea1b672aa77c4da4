// Letters are set one at a time, so the browser can't do these things for a whole word.
import unicode

const joiner = "\u{200d}"
const never_joined_to_next = "ءاآأإٱدذڈرزڑژوؤةۀے"

pub fn is_right_to_left(letters: [Text]) -> Bool {
  letters.any(letter => is_in(letter, :hebrew) or is_in(letter, :arabic))
}

// Whether `shown` is this letter, with at most an invisible joiner on either side.
pub spec fn is_form_of(shown: Str, letter: Str) -> Bool {
  shown == letter
    or shown == joiner + letter
    or shown == letter + joiner
    or shown == joiner + letter + joiner
}

// An Arabic letter's shape depends on its neighbors, which an invisible joiner stands in for.
pub fn shaped(letters: [Text], at: Int) -> Text {
  claim is_form_of(result, letters[at])

  before = if at > 0 and are_joined(letters[at - 1], letters[at]) { joiner } else { "" }
  after = if at + 1 < letters.size and are_joined(letters[at], letters[at + 1]) {
    joiner
  } else {
    ""
  }

  "{before}{letters[at]}{after}"
}

fn are_joined(first: Str, second: Str) -> Bool {
  is_in(first, :arabic)
    and is_in(second, :arabic)
    and not second.starts_with("ء")
    and not first.chars.any(c => never_joined_to_next.contains("{c}"))
}

fn is_in(letter: Str, script: unicode.Script) -> Bool {
  letter.chars.any(c => unicode.script(c) == script and not unicode.is_digit(c))
}

expect shaped(["س", "ل", "ا", "م"], 1) == "{joiner}ل{joiner}"
expect shaped(["س", "ل", "ا", "م"], 2) == "{joiner}ا"
expect shaped(["p", "i", "e"], 1) == "i"
