// Everything that's printed on the tape or left in the queue. This joins the layout, the tickets
// and their turning, and claims the page's rules of the result, which is what the page shows.
import ./layout { Printed, compose, holds_letters, space_before }
import ./lettering { glyphs, is_centered, letters_keep_to_their_word, run_of }
import ./quad { Bounds }
import ./room { is_readable }
import ./tape { Slice }
import ./tickets { Ticket, is_one_line, tickets_of }
import ./upright { should_turn, turn_upright }
import ./words { Word, Words, split, without_spacing }

pub type Printout { pub readonly tickets: List<Ticket>, pub readonly queue: List<Word> }

pub fn Printout.printed(self) -> List<Printed> { @tickets.flat_map(ticket => ticket.words) }

// Whether a word has slices for all its letters, in one unbroken run that can be read.
pub spec fn is_legible(it: Printed, tape: [Slice], sheet: Bounds) -> Bool {
  holds_letters(it)
    and it.end <= tape.size
    and every at in it.start..it.end { is_readable(tape, at, sheet) }
}

// Whether the words all run the same way, and follow one another that way with their spaces.
pub spec fn reads_in_order(words: [Printed]) -> Bool {
  every i in 1..words.size {
    (before, after) = (words[i - 1], words[i])
    gap = if after.is_turned { before.start - after.end } else { after.start - before.end }
    after.is_turned == before.is_turned and gap >= space_before(after)
  }
}

pub fn print(words: Words, tape: [Slice], sheet: Bounds, is_upright: Bool) -> Printout {
  spec laid_out = compose(words, tape, sheet)

  // Every word is printed or queued, once and in order, and the switch has no say in which.
  claim result.tickets.flat_map(ticket => ticket.words).map(it => it.word) + result.queue == words
  claim result.queue == laid_out.queue

  // Each ticket is one line, and can be read in order.
  claim every i, ticket in result.tickets { ticket.number == i + 1 and is_one_line(ticket.words) }
  claim every ticket in result.tickets { reads_in_order(ticket.words) }
  claim every ticket in result.tickets {
    every it in ticket.words { is_legible(it, tape, sheet) }
  }

  // Each ticket's words keep to its own stretch of the tape, so no two words share a slice.
  claim every i, ticket in result.tickets {
    every it in ticket.words {
      ticket.start <= it.start
        and (i + 1 == result.tickets.size or it.end <= result.tickets[i + 1].start)
    }
  }

  // With the switch off, every word is just where the layout put it.
  claim if not is_upright { result.printed() == laid_out.printed }

  // A ticket is turned just when the switch is on and the rule says so, and otherwise is left
  // alone.
  spec plain = tickets_of(laid_out)
  claim result.tickets.size == plain.size and every i, ticket in result.tickets {
    if is_upright and should_turn(plain[i].words, tape, laid_out.room) {
      every it in ticket.words { it.is_turned }
    } else {
      identical(ticket, plain[i])
    }
  }

  layout = compose(words, tape, sheet)
  lines = tickets_of(layout)

  prove every line in lines {
    every it in line.words { is_legible(it, tape, sheet) }
  }

  prove every line in lines {
    every it in line.words { line.start <= it.start }
  }

  if not is_upright { return Printout { tickets: lines, queue: layout.queue } }

  tickets = lines.map(line => turn_upright(line, tape, layout.room))
  proof same_words(lines, tickets)

  Printout { tickets, queue: layout.queue }
}

// If each ticket keeps its words, so does the whole tape.
proof fn same_words(a: [Ticket], b: [Ticket]) {
  require a.size == b.size
  require every i in 0..a.size {
    a[i].words.map(it => it.word) == b[i].words.map(it => it.word)
  }

  claim a.flat_map(it => it.words).map(it => it.word)
    == b.flat_map(it => it.words).map(it => it.word)

  if a.size > 0 { same_words(a[..a.size - 1], b[..b.size - 1]) }
}

// Each letter of the text but its spacing is on the tape or in the queue, once and in order.
pub proof fn every_letter_appears(letters: [Text], tape: [Slice], sheet: Bounds, is_upright: Bool) {
  require split(letters) returns _
  require print(split(letters), tape, sheet, is_upright) returns _

  spec printout = print(split(letters), tape, sheet, is_upright)
  spec printed = printout.tickets.flat_map(ticket => ticket.words).map(it => it.word)
  claim printed.flat_map(word => word.letters) + printout.queue.flat_map(word => word.letters)
    == without_spacing(letters)
}

// No letter is on a fold, on the back, under tape or off the sheet.
pub proof fn every_glyph_can_be_read(it: Printed, tape: [Slice], sheet: Bounds, letter: Size) {
  require is_legible(it, tape, sheet) and letter < it.word.letters.size

  spec run = run_of(it, letter)
  claim if glyphs(it, tape) returns shown { is_centered(shown[letter].middle, run, tape) }
  claim run.from < run.to and every at in run.from..run.to { is_readable(tape, at, sheet) }

  // The letter's slices are among its word's, which can be read.
  letters_keep_to_their_word(it, letter)
}
