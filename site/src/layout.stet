// Puts the words and the tape together, before they're made into tickets.
import ./letters { columns_of }
import ./quad { Bounds }
import ./room
import ./tape { Slice }
import ./typeset { Need }
import ./words { Word }

pub const slices_per_column = 3

// A ticket begins with a stub, for its perforation and its number, which stays with its first word.
const stub_slices = 11

// A printed word takes the slices from `start` up to `end`, with its stub if it has one. A turned
// word runs against the tape, so it begins at `end`.
pub data Printed { word: Word, start: Size, end: Int, is_turned: Bool = false }

// Whether the words go the way of the tape, one after another, each with all the slices it needs.
pub spec fn follow_tape(words: [Printed]) -> Bool {
  every it in words {
    not it.is_turned and it.end == it.start + need_of(it.word).width
  } and every i in 1..words.size { words[i - 1].end + space_before(words[i]) <= words[i].start }
}

// Words that the text keeps apart never run together.
pub spec fn space_before(it: Printed) -> Int {
  if it.word.after == :no_space { 0 } else { 3 }
}

pub type Layout {
  pub readonly printed: List<Printed>,
  pub readonly queue: List<Word>,
  pub readonly room: List<Bool>,
}
  // A printed word has all the slices that it needs, and each of them has room.
  claim follow_tape(@printed)
  claim every it in @printed {
    it.end <= @room.size and every at in it.start..it.end { @room[at] }
  }

pub fn compose(words: [Word], tape: [Slice], sheet: Bounds) -> Layout {
  // Every word is printed or queued, once and in order.
  claim result.printed.map(it => it.word) + result.queue == words

  // No fold touches a word, and the back of the paper stays blank.
  claim every at, slice in tape {
    if slice.start == :crease or slice.end == :crease or slice.side != :face {
      every it in result.printed { at < it.start or it.end <= at }
    }
  }

  // Each word takes the first readable place that holds it, and is queued only if there's none.
  claim result.room.size == tape.size
  claim every at in 0..tape.size { result.room[at] == room.is_readable(tape, at, sheet) }
  claim typeset.is_setting(result.printed.map(it => it.start), words.map(need_of), result.room)

  needs = words.map(need_of)
  readable = room.find(tape, sheet)
  starts = typeset.place(needs, readable)
  printed = List.filled_by(starts.size, i => {
    Printed { word: words[i], start: starts[i], end: starts[i] + needs[i].width }
  })

  Layout { printed, queue: words[starts.size..], room: readable }
}

pub fn need_of(word: Word) -> Need {
  // The claims above rely on this function, so its figures are written out again here. A column of
  // a letter or a space takes three slices, and a ticket's stub takes eleven.
  spec stub = if word.after == :new_ticket { 11 } else { 0 }
  claim result.width == stub + 3 * word.letters.sum(letter => columns_of(letter))
  claim result.gap == if word.after is :space | :new_ticket { 3 } else { 0 }

  gap = if word.after == :no_space { 0 } else { slices_per_column }
  Need { gap, width: stub_of(word) + word.columns() * slices_per_column }
}

fn stub_of(word: Word) -> Int {
  if word.after == :new_ticket { stub_slices } else { 0 }
}

pub fn Printed.first_letter(self) -> Int {
  @start + if @is_turned { @word.columns() * slices_per_column } else { stub_of(@word) }
}

// Whether a word's slices are enough for its letters, and for a stub that comes before them.
pub spec fn holds_letters(it: Printed) -> Bool {
  stub = if it.word.after == :new_ticket and not it.is_turned { 11 } else { 0 }
  it.start + stub + 3 * it.word.letters.sum(letter => columns_of(letter)) <= it.end
}
