// In these pictures of a tape, "." has room and "#" has none. The words are set on it by name.
fn set(text: Str, tape: Str) -> Text {
  words = text.words().list()
  needs = words.map(word => Need { gap: 1, width: word.size })
  var picture = Text(tape).into_bytes()
  for word, start in place(needs, tape.bytes.map(slice => slice == '.')) {
    for i, letter in words[word].bytes { picture[start + i] = letter }
  }

  picture.utf8_lossy()
}

test "words follow one another, with a gap between" {
  expect set("two fried eggs", "................") == "two.fried.eggs.."
  expect set("two eggs", "........") == "two.eggs"
}

test "a word that would be split moves past the fold, and the rest follow it" {
  expect set("two fried eggs", "......#...........") == "two...#fried.eggs."
}

test "a fold can be the gap between two words" { expect set("two eggs", "...#....") == "two#eggs" }

test "a short word never jumps ahead of one that's waiting" {
  expect set("a sandwich to go", "......#.....") == "a.....#....."
}

test "there may be no words, or no tape" {
  expect set("", "...") == "..."
  expect set("soup", "") == ""
}
