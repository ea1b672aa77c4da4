// The rule behind Upright tickets. It comes after the layout, and moves a ticket's words only
// within the slices that they already span.
import ./layout { Printed, follow_tape, holds_letters, space_before }
import ./lettering { glyphs }
import ./tape { Slice }
import ./tickets { Ticket }

// Whether the words are all on one unbroken run of readable slices, and mostly upside down there.
pub spec fn should_turn(words: [Printed], tape: [Slice], room: [Bool]) -> Bool {
  not words.is_empty()
    and every at in words[0].start..words[words.size - 1].end { at < room.size and room[at] }
    and is_mostly_upside_down(words, tape)
}

pub fn turn_upright(ticket: Ticket, tape: [Slice], room: [Bool]) -> Ticket {
  require not ticket.words.is_empty() and ticket.words[0].word.after == :new_ticket
  spec from = ticket.words[0].start
  spec to = ticket.words[ticket.words.size - 1].end
  spec turns = should_turn(ticket.words, tape, room)

  // A ticket keeps its words, and is turned whole or not at all.
  claim result.words.map(it => it.word) == ticket.words.map(it => it.word)
  claim identical(result, Ticket { ..ticket, words: result.words })
  claim if turns {
    every it in result.words { it.is_turned }
  } else {
    identical(result, ticket)
  }

  // Read against the tape, turned words come one after another.
  claim if turns and follow_tape(ticket.words) {
    every i in 1..result.words.size {
      result.words[i].end + space_before(result.words[i]) <= result.words[i - 1].start
    }
  }

  // Each has slices for all its letters, which can be read and were this ticket's already.
  claim if turns and follow_tape(ticket.words) {
    every it in result.words {
      from <= it.start <= it.first_letter() <= it.end <= to
        and holds_letters(it)
        and every at in it.start..it.end { room[at] }
    }
  }

  (start, end) = (ticket.words[0].start, ticket.words[ticket.words.size - 1].end)
  if room[start..end].has(false) or not is_mostly_upside_down(ticket.words, tape) { return ticket }

  // The stub leaves its first slice behind with the perforation, so that no letter touches that.
  mirror = start + 1 + end
  words = ticket.words.map(it => Printed {
    word: it.word,
    start: mirror - it.end,
    end: min(mirror - it.start, end),
    is_turned: true,
  })

  Ticket { ..ticket, words }
}

fn is_mostly_upside_down(words: [Printed], tape: [Slice]) -> Bool {
  // The claims above rely on this function, so the rule is written out again here. More letters
  // have to lean over 100°, one way or the other, than don't.
  spec angles = words.flat_map(word => glyphs(word, tape)).map(letter => letter.degrees)
  spec leaning = angles.count(angle => angle > 100.0 and angle < 260.0)
  claim result == (leaning > angles.size - leaning)

  letters = words.flat_map(word => glyphs(word, tape))
  letters.count(letter => letter.is_upside_down()) * 2 > letters.size
}
