import ./letters { letters_of }
import ./reader { Sample, bet, het, mem, samples, seen }

test "a number in a Hebrew word keeps its order, and brackets open inward" {
  expect seen("{bet}-25 ({het}{mem})") == "({mem}{het}) 25-{bet}"
}

test "whatever is set between right-to-left letters reads as it was typed" (chosen: [Sample; 4]) {
  var typed: Text = bet, expected: Text = bet
  for i, sample in chosen {
    letter = ["\u{62f}", het, "\u{631}", mem][i]
    typed.add(samples[sample] + letter)
    expected = letter + samples[sample] + expected
  }

  expect seen(typed) == expected
}

test "whatever is set at either end of a right-to-left word reads as typed, even before a stop" {
  sample = each(samples)
  expect seen("{sample}{bet}.") == ".{bet}{sample}"
  expect seen("{bet}-{sample}.") == ".{sample}-{bet}"
}

// Unicode marks 554 characters as mirrored, and BidiMirroring.txt pairs up 428 of those.
test "each character that Unicode pairs is printed as its mirror image, and no other is changed" {
  mirrorable = (unicode.property_ranges("Bidi_Mirrored") else panic("Unicode lists them")).chunks(2)
  var images = Map<Text, Text>()
  for code in 0..0x20000 {
    c = Char.of(code) else continue
    image = shaped(["{c}"], 0)
    if image == "{c}" { continue }
    images["{c}"] = image
    expect mirrorable.any(range => range[0] <= code <= range[1])
    if unicode.category(c).label == "Ps" {
      expect image.chars.all(it => unicode.category(it).label == "Pe")
    }
  }

  expect images.size == 428 and images.all((letter, image) => images.get(image) == letter)
}

// The last three have no pair.
test "a sign says the same in a Hebrew line, by itself, in a word or with a mark on it" {
  (typed, image) = each(
    ("<", ">"),
    ("≤", "≥"),
    ("≧", "≦"),
    ("⩽", "⩾"),
    ("≪", "≫"),
    ("≮", "≯"),
    ("∈", "∋"),
    ("⊇", "⊆"),
    ("＜", "＞"),
    ("⟨", "⟩"),
    ("【", "】"),
    ("<\u{338}", ">\u{338}"),
    ("≤\u{fe0e}", "≥\u{fe0e}"),
    ("√", "√"),
    ("→", "→"),
    ("∑", "∑"),
  )
  expect seen("{bet} {typed} 50") == "50 {image} {bet}"
  expect seen("{bet}{typed}{mem}") == "{mem}{image}{bet}"

  // It's either read from the left as typed, or mirrored and read from the right.
  expect seen("{bet} x{typed}5")
    == if image == typed { "x{typed}5 {bet}" } else { "5{image}x {bet}" }
}

// In Persian, U+200C keeps a prefix apart from its verb. U+0640 stretches a join.
test "an Arabic letter joins across a stretch, but not across a non-joiner" {
  (meem, yeh, khah, stretch) = ("\u{645}", "\u{6cc}", "\u{62e}", "\u{640}")
  expect shaped(letters_of("{meem}{yeh}\u{200c}{khah}"), 2) == khah
  expect shaped(letters_of("{meem}{stretch}{yeh}"), 0) == meem + joiner
}

// Says whether this joins the letter before it, and the one after, when both of those are willing.
fn joins(c: Char) -> (Bool, Bool) {
  letters = letters_of("\u{628}{c}\u{628}")
  (shaped(letters, 0).ends_with(joiner), shaped(letters, letters.size - 1).starts_with(joiner))
}

// Unicode has codes for the forms of many letters: four if it joins both ways, and two if it only
// joins the letter before. It lacks two of the four for U+06BA.
test "each Arabic letter joins on the sides that it has forms for" {
  var forms = Map<Text, Int>()
  for code in 0xfb50..0xff00 {
    c = Char.of(code) else continue
    if unicode.is_letter(c) { forms.get_or_insert(unicode.nfkc("{c}"), 0) += 1 }
  }

  var wrong = List<Text>(), tried = 0
  for letter, count in forms {
    [c] = letter.chars.list() else continue
    tried += 1
    if joins(c) != (count > 1, count > 2 or c == '\u{6ba}') { wrong.push(Int(c).hex(4)) }
  }

  expect wrong == [] and tried > 70
}

test "a stretch joins both ways, and no digit, stop, sign or non-joiner joins at all" {
  var wrong = List<Text>()
  for code in 0x20..0x900 {
    c = Char.of(code) else continue
    is_apart = unicode.is_digit(c) or unicode.is_punctuation_or_symbol(c)
    if is_apart and joins(c) != (false, false) { wrong.push(code.hex(4)) }
  }

  expect wrong == []
  expect joins('\u{640}') == (true, true) and joins('\u{200c}') == (false, false)
}
