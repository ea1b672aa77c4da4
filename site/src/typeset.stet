// Chooses where each word goes. Here the tape is only a row of slices, and `room[i]` says whether
// slice i can be printed on.

// A word needs `width` slices in a row, at least `gap` slices after the word before it.
pub data Need { gap: Size, width: Size }

pub spec fn fits(room: [Bool], start: Int, width: Int) -> Bool {
  0 <= start and start + width <= room.size and every i in start..start + width { room[i] }
}

// The first slice that a word may start on, given where the words before it start.
pub spec fn earliest(needs: [Need], starts: [Size], word: Int) -> Int {
  if word == 0 { 0 } else { starts[word - 1] + needs[word - 1].width + needs[word].gap }
}

// Whether `starts` sets the words on the tape as early as they can go.
pub spec fn is_setting(starts: [Size], needs: [Need], room: [Bool]) -> Bool {
  starts.size <= needs.size
    // Each word comes after the one before it, and is whole on slices that have room.
    and every word in 0..starts.size {
      earliest(needs, starts, word) <= starts[word] and fits(room, starts[word], needs[word].width)
    }
    // No word passes a place where it would have fitted.
    and every word in 0..starts.size {
      every start in earliest(needs, starts, word)..starts[word] {
        not fits(room, start, needs[word].width)
      }
    }
    // Words are left over only if the next of them fits nowhere.
    and (starts.size == needs.size
      or every start in earliest(needs, starts, starts.size)..=room.size {
        not fits(room, start, needs[starts.size].width)
      })
}

// Returns the first slice of each word that's printed. The words after those are left waiting.
pub fn place(needs: [Need], room: [Bool]) -> List<Size> {
  claim is_setting(result, needs, room)

  var starts = List<Size>(), end = 0
  for word, need in needs {
    // The words so far are set just as they would be if the text ended with them.
    invariant starts.size == word and is_setting(starts, needs[..word], room)
    invariant word == 0 or end == starts[word - 1] + needs[word - 1].width

    from = if word == 0 { 0 } else { end + need.gap }
    start = first_fit(room, from, need.width) else break
    starts.push(start)
    end = start + need.width
  }

  starts
}

fn first_fit(room: [Bool], from: Int, width: Size) -> Size? {
  require from >= 0
  claim if result is some(start) { from <= start and fits(room, start, width) }
  claim every start in from..(result else room.size + 1) { not fits(room, start, width) }

  var start = from, end = from
  while end <= room.size {
    if end - start == width { return start }
    if end == room.size or not room[end] { start = end + 1 }
    end += 1
  }

  none
}

// When paper is covered, no word moves back along the tape.
pub proof fn words_only_move_along(
  needs: [Need],
  room: [Bool],
  before: [Size],
  less_room: [Bool],
  after: [Size],
  word: Size,
) {
  require is_setting(before, needs, room) and is_setting(after, needs, less_room)
  require is_same_tape_covered(room, less_room)
  require word < before.size and word < after.size
  claim before[word] <= after[word]

  if word > 0 {
    words_only_move_along(needs, room, before, less_room, after, word - 1)
  }
}

// When paper is covered, the words before the first one that's covered stay where they were.
pub proof fn earlier_words_stay(
  needs: [Need],
  room: [Bool],
  before: [Size],
  less_room: [Bool],
  after: [Size],
  word: Size,
) {
  require is_setting(before, needs, room) and is_setting(after, needs, less_room)
  require is_same_tape_covered(room, less_room)
  require word < before.size
  require every i in 0..=word { fits(less_room, before[i], needs[i].width) }
  claim word < after.size and after[word] == before[word]

  if word > 0 {
    earlier_words_stay(needs, room, before, less_room, after, word - 1)
  }
}

// A new loop may make the tape longer, but it only takes room away from what was there.
spec fn is_same_tape_covered(room: [Bool], less_room: [Bool]) -> Bool {
  room.size <= less_room.size and every i in 0..room.size { room[i] or not less_room[i] }
}
