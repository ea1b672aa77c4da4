import random
import test_tabs
import ./gestures {
  draw, first_letter, open_still, open_with, paste_over, printed, saved_poster, start_drawing,
}

with test_tabs

const first_strip: List<(Int, Int)> = [(100, 100), (240, 100)]
const second_strip: List<(Int, Int)> = [(100, 300), (240, 300)]

test "Undo and Redo go a stroke at a time, and Undo brings back cleared tape" {
  tab = open_with("two eggs")
  draw(tab, first_strip)
  draw(tab, second_strip)
  tab.click("Undo")
  expect printed(tab) == "two"
  tab.click("Redo")
  expect printed(tab) == "two eggs" and tab.is_disabled("Redo")
  tab.click("Clear tape")
  expect printed(tab) == "" and tab.is_visible("Drag here to pull out some tape")
  tab.click("Undo")
  expect printed(tab) == "two eggs"
}

test "the keys undo a stroke that was drawn straight after typing" {
  tab = open_with("two eggs")
  draw(tab, first_strip)
  tab.press("ctrl+z")
  expect printed(tab) == "" and tab.value("Your words") == "two eggs"
  tab.press("ctrl+shift+z")
  expect printed(tab) == "two"
}

test "Undo in the middle of a stroke drops only that stroke" {
  tab = open_with("two eggs")
  draw(tab, first_strip)
  start_drawing(tab, second_strip)
  tab.press("ctrl+z")
  tab.pointer_up()
  expect printed(tab) == "two"
}

test "Undo brings back words that a sample replaced, and takes back typing all at once" {
  tab = open_still()
  tab.type("Your words", "my own")
  tab.click("Poem")
  expect tab.value("Your words") == Sample.poem.text
  tab.click("Undo")
  expect printed(tab) == "my own"
  tab.click("Undo")
  expect tab.value("Your words") == Sample.lunch.text and tab.is_disabled("Undo")
}

test "Undo brings back words that were typed and then typed over" {
  tab = open_still()
  tab.type("Your words", "my own poem")
  tab.type("Your words", "k")
  tab.click("Undo")
  expect tab.value("Your words") == "my own poem"
}

// Adds letters, erases some, or types over several. Each step adds a letter of its own.
fn edited(text: Str, edit rng: random.Rng, step: Int) -> Text {
  from = rng.below(text.size + 1)
  to = min(from + [0, 0, 0, 1, 1, 2, 5, 99][rng.below(8)], text.size)
  adds = to == from or (to - from > 1 and rng.chance(0.5))
  added = if adds { "abcdefghijklmnop"[step..step + 1] } else { "" }
  text[..from] + added.repeat(3) + text[to..]
}

fn has_in_order(whole: Str, part: Str) -> Bool {
  var found = 0
  for byte in whole.bytes {
    if found < part.size and part[found] == byte { found += 1 }
  }

  found == part.size
}

test "however the words are edited, Undo can bring back each version of them" {
  set_time_limit(120s)
  var rng = random.new(u64(each(0..6)))
  tab = open_with("")
  var written = List<Text>()
  for step in 0..16 {
    written.push(edited(written.last() else "", edit rng, step))
    paste_over(tab, written[step])
  }

  var reached: List<Text> = [tab.value("Your words")]
  while not tab.is_disabled("Undo") {
    tab.click("Undo")
    reached.push(tab.value("Your words"))
  }

  expect written.filter(text => not reached.any(it => has_in_order(it, text))) == []
}

test "the poster outlasts a reload" {
  tab = open_with("two eggs")
  draw(tab, first_strip)
  tab.reload()
  expect printed(tab) == "two" and tab.value("Your words") == "two eggs"
}

test "a poster that was saved with Upright words on opens with Upright tickets on" {
  tab = open_still()
  expect not tab.is_checked("Upright tickets")
  strokes = `[[{"x": 500, "y": 100}, {"x": 360, "y": 100}]]`
  tab.store(
    :local,
    "poster",
    `{"text": "soup", "has_upright_words": true, "strokes": ` + strokes + "}",
  )
  tab.reload()
  expect tab.is_checked("Upright tickets")
  expect first_letter(tab, 1) == "translate(433.5 100.0) rotate(0.0)"
}

test "a saved tuck that names no strip isn't passed on to a new one" {
  tab = open_still()
  tab.store(:local, "poster", `{"text": "soup", "tucked": [0, -1]}`)
  draw(tab, first_strip)
  expect printed(tab) == "soup" and saved_poster(tab).tucked.is_empty()
}

test "strokes that are drawn in two tabs at once are both kept" {
  tab = open_with("two eggs")
  other = open_still()
  start_drawing(tab, second_strip)
  draw(other, first_strip)
  tab.pointer_up()
  expect printed(tab) == "two eggs" and printed(other) == "two eggs"
  expect other.is_disabled("Undo")
}

test "drawing goes on when the browser's storage is full" {
  tab = open_with("two eggs")
  tab.set_storage_full(true)
  draw(tab, first_strip)
  draw(tab, second_strip)
  expect printed(tab) == "two eggs"
}

test "a saved poster that makes no sense is replaced by the opening one" {
  tab = open_still()
  tab.store(:local, "poster", `{"text": "a", "tape_width": 0}`)
  tab.reload()
  expect tab.value("Your words") == Sample.lunch.text
}

test "Undo and Redo still go a step at a time when the browser's storage is full" {
  tab = open_with("two eggs")
  tab.set_storage_full(true)
  draw(tab, first_strip)
  draw(tab, second_strip)
  tab.click("Undo")
  expect printed(tab) == "two"
  tab.click("Redo")
  expect printed(tab) == "two eggs"
}
