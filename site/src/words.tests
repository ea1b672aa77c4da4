fn words_of(text: Str) -> List<Word> { split(letters_of(text)) }
fn texts_of(text: Str) -> List<Text> { words_of(text).map(word => word.text()) }

test "words end at spacing, and keep their punctuation" {
  expect texts_of("  two\teggs,  over-easy! ") == ["two", "eggs,", "over-easy!"]
  expect texts_of("a\u{1}b\u{200b}c\u{a0}d") == ["a", "b", "c", "d"]
  expect texts_of(" \n ").is_empty()
}

test "each line that has a word starts a ticket" {
  breaks = words_of(" soup now \r\n\n  pie").map(word => word.after)
  expect breaks == [:new_ticket, :space, :new_ticket]
}

test "an accent or an emoji is never cut in two" {
  [word] = words_of("e\u{301}👩‍🍳") else panic("expected one word")
  expect word.letters == ["e\u{301}", "👩‍🍳"]
  expect word.columns() == 3
}

test "Japanese breaks between characters, but not before its punctuation" {
  expect texts_of("寿司を。") == ["寿", "司", "を。"]
}

test "joined words read as the text did, with its spacing tidied" {
  expect join(words_of(" two  teas\n\n寿司 ")) == "two teas\n寿司"
}
