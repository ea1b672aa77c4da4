import ./printing { words_of }

const pieces: List<Text> = [
  "a", "\u{5d1}", "6", " ", "\n", "\r", "\u{2028}", "\u{2029}", "\u{85}", "\u{200f}", "\u{200d}",
  "\u{200b}", "\u{301}", "\u{600}", "\u{ffff}",
]

test "there's one direction for each ticket, however the text is spaced" (chosen: List<u8>) {
  text = chosen.map(it => pieces[it % pieces.size]).join("")
  tickets = words_of(text).count(word => word.after == :new_ticket)
  expect directions_in_field(text).size == tickets
}

test "each queued word is shown in the direction of its own line" (
  lines: List<(Direction, Bool)>,
  printed: u8,
) {
  // A line has one word or two, and each word is its line's number.
  var text = ""
  for i, (_, is_long) in lines {
    text.add(if is_long { "{i} {i}\n" } else { "{i}\n" })
  }

  all = words_of(text)
  queue = all[printed % (all.size + 1)..]
  for passage in passages(queue, lines.map(it => it.0)) {
    for word in passage.words {
      line = word.text().to_int() else panic("each word is a number")
      expect passage.direction == lines[line].0
    }
  }
}

test "joined words read as the text did, with its spacing tidied" {
  expect join(words_of(" two  teas\n\n寿司 ")) == "two teas\n寿司"
}
