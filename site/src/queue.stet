// Shows each line of the queue in the direction that it has in the text field. That goes by how the
// whole line starts, so the queue's own words can't tell.
import unicode
import ./bidi
import ./words { Word, has_word }

// Whether the field runs each ticket's line from right to left. To it, U+2028 breaks no line.
pub fn directions_in_field(text: Str) -> List<Bool> {
  unicode.split_where(text, c => c is '\n' | '\r' | '\u{2029}').flat_map(paragraph => {
    tickets = paragraph.split_text("\u{2028}").count(line => has_word(line))
    List.filled(tickets, bidi.runs_right_to_left(paragraph))
  })
}

// Lines in a row that run the same way. A long queue would be slow with an element for each line.
pub data Passage { words: List<Word>, is_right_to_left: Bool }

// The queue is the end of the text, so its lines have the last of the text's directions.
pub fn passages(queue: [Word], directions: [Bool]) -> List<Passage> {
  claim result.flat_map(passage => passage.words) == queue
  claim every i, passage in result {
    not passage.words.is_empty() and (i == 0 or passage.words[0].after == :new_ticket)
  }

  var found = List<Passage>()
  var line = directions.size - queue.count(word => word.after == :new_ticket) - 1
  for word in queue {
    invariant found.is_empty() or found[found.size - 1].is_right_to_left == directions[line]

    if word.after == :new_ticket { line += 1 }
    var passage = Passage { words: [], is_right_to_left: directions[line] }
    if found.last()?.is_right_to_left == directions[line] and found.pop() is some(last) {
      passage = last
    }

    passage.words.push(word)
    found.push(passage)
  }

  found
}
