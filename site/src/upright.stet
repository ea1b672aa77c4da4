// The rule behind Upright tickets. It comes after the layout, and moves a ticket's words only
// within the slices that they already span.
import ./layout { Printed }
import ./lettering { glyphs }
import ./tape { Slice }
import ./tickets { Ticket }

pub fn turn_upright(ticket: Ticket, tape: [Slice], room: [Bool]) -> Ticket {
  (start, end) = (ticket.start, ticket.words[ticket.words.size - 1].end)
  if room[start..end].has(false) or not is_mostly_upside_down(ticket.words, tape) { return ticket }

  // The stub leaves its first slice behind with the perforation, so that no letter touches that.
  mirror = start + 1 + end
  words = ticket.words.map(it => Printed {
    word: it.word,
    start: mirror - it.end,
    end: min(mirror - it.start, end),
    is_turned: true,
  })

  Ticket { ..ticket, words }
}

fn is_mostly_upside_down(words: [Printed], tape: [Slice]) -> Bool {
  letters = words.flat_map(word => glyphs(word, tape))
  letters.count(letter => letter.is_upside_down()) * 2 > letters.size
}
