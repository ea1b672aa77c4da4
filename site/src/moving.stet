// Proves how words move when more tape is laid, or some is tucked. Nothing here runs.
import ./layout { Printed, compose, need_of }
import ./poster { Strip, TapeWidth, tape_along }
import ./quad { Bounds }
import ./room { is_readable }
import ./tape { Slice }
import ./typeset { earlier_words_stay, words_only_move_along }
import ./words { Word }

// Whether `longer` is this same tape, with more laid after it.
pub spec fn continues(longer: [Slice], tape: [Slice]) -> Bool {
  tape.size <= longer.size and identical(longer[..tape.size], tape)
}

// Adding strokes leaves the earlier tape just as it was. And the page may lay the newest stroke by
// itself, since that gives the same tape.
pub proof fn strokes_only_add_tape(strips: [Strip], earlier: Size, width: TapeWidth) {
  require earlier <= strips.size
  require every strip in strips { strip.slices(width) returns _ }
  require tape_along(strips, width) returns _
  require tape_along(strips[..earlier], width) returns _
  require tape_along(strips[earlier..], width) returns _
  claim identical(
    tape_along(strips, width),
    tape_along(strips[..earlier], width) + tape_along(strips[earlier..], width),
  )
  claim continues(tape_along(strips, width), tape_along(strips[..earlier], width))
}

// More tape can cover a slice, but never uncovers one.
pub proof fn more_tape_only_takes_room(tape: [Slice], longer: [Slice], sheet: Bounds) {
  require continues(longer, tape)
  claim every at in 0..tape.size {
    if is_readable(longer, at, sheet) { is_readable(tape, at, sheet) }
  }
}

// Tucking never costs a strip that stays on top any of its room.
pub proof fn tucking_covers_no_other_strip(before: [Slice], after: [Slice], sheet: Bounds) {
  require after.size == before.size and every at, slice in before {
    identical(after[at], slice) or identical(after[at], Slice { ..slice, is_tucked: true })
  }

  claim every at, slice in after {
    if not slice.is_tucked and is_readable(before, at, sheet) { is_readable(after, at, sheet) }
  }
}

pub spec fn is_covered(it: Printed, tape: [Slice], sheet: Bounds) -> Bool {
  any at in it.start..it.end { at >= tape.size or not is_readable(tape, at, sheet) }
}

// This is about the layout, before any ticket is turned.
pub proof fn covered_words_move_along(
  words: [Word],
  tape: [Slice],
  longer: [Slice],
  sheet: Bounds,
  word: Size,
) {
  spec before = compose(words, tape, sheet).printed
  spec after = compose(words, longer, sheet).printed

  require continues(longer, tape) and word < before.size

  // No word moves back.
  claim word >= after.size or before[word].start <= after[word].start

  // A word that's covered moves further along, or goes to the queue.
  claim if is_covered(before[word], longer, sheet) {
    word >= after.size or before[word].start < after[word].start
  }

  // The words before the first one that's covered stay just where they were.
  claim if every i in 0..=word { not is_covered(before[i], longer, sheet) } {
    word < after.size and after[word] == before[word]
  }

  // The longer tape has less room, which is all that the typesetter's own proofs ask for.
  more_tape_only_takes_room(tape, longer, sheet)
  spec needs = words.map(need_of)
  spec room = compose(words, tape, sheet).room
  spec less_room = compose(words, longer, sheet).room
  spec starts = before.map(it => it.start)
  spec new_starts = after.map(it => it.start)
  if word < after.size {
    words_only_move_along(needs, room, starts, less_room, new_starts, word)
  }

  if every i in 0..=word { not is_covered(before[i], longer, sheet) } {
    earlier_words_stay(needs, room, starts, less_room, new_starts, word)
  }
}
