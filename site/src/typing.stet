// Puts what's typed in the poster, and decides where a run of typing ends as a step of Undo.
import ./poster { Poster }
import ./studio

var has_just_added_text = false

pub fn type_text(text: Str) {
  if text == studio.poster.text { return }

  // What was just typed isn't in the history yet, so erasing has to start a step of its own.
  typed = edit_between(studio.poster.text, text)
  if typed.erases and @has_just_added_text { studio.end_burst() }
  @has_just_added_text = typed.adds
  studio.change_to(Poster { ..studio.poster, text }, part_of: :typing)
}

data Edit { adds: Bool, erases: Bool }

fn edit_between(before: Str, after: Str) -> Edit {
  (old_chars, new_chars) = (before.chars.list(), after.chars.list())
  shorter = min(old_chars.size, new_chars.size)
  var head = 0, tail = 0
  while head < shorter and old_chars[head] == new_chars[head] { head += 1 }
  while head + tail < shorter
      and old_chars[old_chars.size - 1 - tail] == new_chars[new_chars.size - 1 - tail] {
    tail += 1
  }

  // A Korean or Japanese keyboard swaps one character at nearly every key, which is only typing.
  adds = new_chars.size > head + tail
  Edit { adds, erases: old_chars.size - head - tail > if adds { 1 } else { 0 } }
}

test edit_between {
  "tea", "teas"       => Edit { adds: true, erases: false }
  "to go", "too go"   => Edit { adds: true, erases: false }
  "하", "한"          => Edit { adds: true, erases: false }
  "too go", "to go"   => Edit { adds: false, erases: true }
  "tea", ""           => Edit { adds: false, erases: true }
  "tea", "a long one" => Edit { adds: true, erases: true }
}
