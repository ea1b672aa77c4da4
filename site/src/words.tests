import unicode
import ./printing { words_of }

fn texts_of(text: Str) -> List<Text> { words_of(text).map(word => word.text()) }

test "words end at spacing, and keep their punctuation" {
  expect texts_of("  two\teggs,  over-easy! ") == ["two", "eggs,", "over-easy!"]
  expect texts_of("a\u{1}b\u{200b}c\u{a0}d") == ["a", "b", "c", "d"]
  expect texts_of(" \n ").is_empty()
}

test "each line that has a word starts a ticket" {
  breaks = words_of(" soup now \r\n\n  pie").map(word => word.after)
  expect breaks == [:new_ticket, :space, :new_ticket]
}

test "an accent or an emoji is never cut in two" {
  [word] = words_of("e\u{301}👩‍🍳") else panic("expected one word")
  expect word.letters == ["e\u{301}", "👩‍🍳"]
  expect word.columns() == 3
}

test "Japanese breaks between characters, but not before its punctuation" {
  expect texts_of("寿司を。") == ["寿", "司", "を。"]
}

test "any kind of line break starts a ticket, and a tab or a space doesn't" {
  expect words_of("a{each("\n", "\r", "\r\n", "\u{2028}", "\u{2029}")}b")[1].after == :new_ticket
  expect words_of("a{each(" ", "\t", "\u{a0}", "\u{3000}")}b")[1].after == :space
}

test "Chinese and both kinds of kana stand alone, but Korean and Russian keep their words" {
  expect texts_of("x茶すしパン") == ["x", "茶", "す", "し", "パ", "ン"]
  expect texts_of("김치 чай") == ["김치", "чай"]
}

fn outline_of(text: Str) -> List<(Break, Int)> {
  words_of(text).map(word => (word.after, word.columns()))
}

// Unicode lists these as ignorable. The zero-width space is one, but it's there to part words, and
// the few that are letters are drawn as blanks.
test "a character that can't be seen changes no word, gap or ticket, wherever it is" {
  var wrong = List<Text>()
  (text, places) = ("to go \n\ntea", [0, 1, 2, 3, 6, 7, 8, 11])
  for code in 0..0xe1000 {
    c = Char.of(code) else continue
    if not unicode.is_default_ignorable(c) or unicode.is_letter(c) or code == 0x200b { continue }
    if places.any(at => outline_of("{text[..at]}{c}{text[at..]}") != outline_of(text)) {
      wrong.push(code.hex(4))
    }
  }

  expect wrong == []
}

test "an accent doesn't hide a character that an SVG file can't hold" {
  expect texts_of("a\u{ffff}\u{301}b") == ["a", "b"]
}
