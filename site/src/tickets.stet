// Groups the printed words into tickets, one for each line of the text.
import ./layout { Layout, Printed, follow_tape }

// A ticket's perforation and its color of paper begin at `start`, even if its words are turned. Its
// small print has to take fewer than `clear_slices`, to stop before the paper is hidden or ends.
pub data Ticket { key number: Int, start: Int, words: List<Printed>, clear_slices: Int }

// Whether these are the words of one line, or as many of them as are printed.
pub spec fn is_one_line(words: [Printed]) -> Bool {
  not words.is_empty() and every i, it in words { (it.word.after == :new_ticket) == (i == 0) }
}

// A text's first word always starts a line.
pub spec fn starts_line(words: [Printed]) -> Bool {
  words.is_empty() or words[0].word.after == :new_ticket
}

spec fn clear_end(ticket: Ticket) -> Int {
  first = ticket.words.first() else return 0
  first.first_letter() + ticket.clear_slices
}

spec fn is_clear(ticket: Ticket, room: [Bool]) -> Bool {
  (from, to) = (clear_end(ticket) - ticket.clear_slices, clear_end(ticket))
  0 <= from <= to <= room.size and every at in from..to { room[at] }
}

pub fn tickets_of(layout: Layout) -> List<Ticket> {
  // Each printed word is on one ticket, just where the layout put it.
  claim result.flat_map(ticket => ticket.words) == layout.printed
  claim every ticket in result { follow_tape(ticket.words) }

  // Each line is one ticket. They're numbered from 1, and each starts at its first word's stub.
  claim if starts_line(layout.printed) {
    every ticket in result { is_one_line(ticket.words) }
  }

  claim every i, ticket in result {
    ticket.number == i + 1 and not ticket.words.is_empty() and ticket.start == ticket.words[0].start
  }

  claim every i in 1..result.size {
    every it in result[i - 1].words { it.end <= result[i].start }
  }

  // The slices that are left for small print can be read, and aren't the next ticket's.
  claim every ticket in result { is_clear(ticket, layout.room) }
  claim every i in 1..result.size { clear_end(result[i - 1]) <= result[i].start }

  lines = lines_of(layout.printed)
  var tickets = List<Ticket>()
  for i, line in lines {
    invariant every k, ticket in tickets {
      k + 1 == lines.size or clear_end(ticket) <= lines[k + 1][0].start
    }

    first = line[0]
    next_start = if i + 1 < lines.size { lines[i + 1][0].start } else { layout.room.size }
    rest = layout.room[first.first_letter()..next_start]
    clear_slices = rest.find(false) else rest.size
    tickets.push(Ticket { number: i + 1, start: first.start, words: line, clear_slices })
  }

  // This step keeps the proof quick.
  proof flat_map_same(tickets, ticket => ticket.words, lines, line => line)
  tickets
}

fn lines_of(printed: [Printed]) -> List<List<Printed>> {
  proved require follow_tape(printed)
  claim result.flat_map(line => line) == printed
  claim every line in result { not line.is_empty() and follow_tape(line) }
  claim every i in 1..result.size {
    every it in result[i - 1] { it.end <= result[i][0].start }
  }

  claim if starts_line(printed) {
    every line in result { is_one_line(line) }
  }

  var lines = List<List<Printed>>()
  for it in printed {
    var line = List<Printed>()
    if it.word.after != :new_ticket and lines.pop() is some(last) { line = last }
    line.push(it)
    lines.push(line)
  }

  lines
}
