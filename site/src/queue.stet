// Writes out the words that aren't printed. Each line runs the way that it does in the text field.
// That goes by how the whole line starts, so the queue's own words can't tell.
import unicode
import ./bidi { field_direction }
import ./direction { Direction }
import ./letters { is_spacing, is_visible }
import ./words { Break, Word, spelling }

// The way that the field runs each ticket's line. To it, U+2028 breaks no line.
pub fn directions_in_field(text: Str) -> List<Direction> {
  unicode.split_where(text, c => c is '\n' | '\r' | '\u{2029}').flat_map(paragraph => {
    tickets = paragraph.split_text("\u{2028}").count(line => has_word(line))
    List.filled(tickets, field_direction(paragraph))
  })
}

// Whether a line makes a ticket.
fn has_word(line: Str) -> Bool {
  unicode.graphemes(line).any(letter => is_visible(letter) and not is_spacing(letter))
}

// Lines in a row that run the same way. A long queue would be slow with an element for each line.
pub data Passage { words: List<Word>, direction: Direction }

// The queue is the end of the text, so its lines have the last of the text's directions.
pub fn passages(queue: [Word], directions: [Direction]) -> List<Passage> {
  claim result.flat_map(passage => passage.words) == queue
  claim every i, passage in result {
    not passage.words.is_empty() and (i == 0 or passage.words[0].after == :new_ticket)
  }

  var found = List<Passage>()
  var line = directions.size - queue.count(word => word.after == :new_ticket) - 1
  for word in queue {
    invariant found.is_empty() or found[found.size - 1].direction == directions[line]

    if word.after == :new_ticket { line += 1 }
    var passage = Passage { words: [], direction: directions[line] }
    if found.last()?.direction == directions[line] and found.pop() is some(last) { passage = last }

    passage.words.push(word)
    found.push(passage)
  }

  found
}

// Writes words out again, with a line for each ticket.
pub fn join(words: [Word]) -> Text {
  // It has each word once and in order, and nothing else but the breaks between them.
  claim if words.is_empty() {
    result.is_empty()
  } else {
    result == spelling(words[0]) + written_on(words[1..])
  }

  var text = ""
  for i, word in words {
    if i > 0 { text.add(separator(word.after)) }
    text.add(word.text())
  }

  text
}

// The queue marks the word that's next, and shows this after it.
pub fn join_after_first(words: [Word]) -> Text {
  require not words.is_empty()
  claim result == written_on(words[1..])

  join(words)[words[0].text().size..]
}

// Each word after the break that comes before it.
spec fn written_on(words: [Word]) -> [u8] {
  words.flat_map(word => match word.after {
    :no_space => spelling(word)
    :space => " " + spelling(word)
    :new_ticket => "\n" + spelling(word)
  })
}

table separator(between: Break) -> Str {
  :no_space   => ""
  :space      => " "
  :new_ticket => "\n"
}
