import test_tabs
import ./gestures {
  draw, first_letter, open_still, open_with, printed, saved_poster, short_a, short_b, start_drawing,
}
import ./samples { Sample }

with test_tabs

test "the poster outlasts a reload" {
  tab = open_with("two eggs")
  draw(tab, short_a)
  tab.reload()
  expect printed(tab) == "two" and tab.value("Your words") == "two eggs"
}

test "a poster that was saved with Upright words on opens with Upright tickets on" {
  tab = open_still()
  expect not tab.is_checked("Upright tickets")
  strokes = `[[{"x": 500, "y": 100}, {"x": 360, "y": 100}]]`
  tab.store(
    :local,
    "poster",
    `{"text": "soup", "has_upright_words": true, "strokes": ` + strokes + "}",
  )
  tab.reload()
  expect tab.is_checked("Upright tickets")
  expect first_letter(tab, 1) == "translate(433.5 100.0) rotate(0.0)"
}

test "a saved tuck that names no strip isn't passed on to a new one" {
  tab = open_still()
  tab.store(:local, "poster", `{"text": "soup", "tucked": [0, -1]}`)
  draw(tab, short_a)
  expect printed(tab) == "soup" and saved_poster(tab).tucked.is_empty()
}

test "strokes that are drawn in two tabs at once are both kept" {
  tab = open_with("two eggs")
  other = open_still()
  start_drawing(tab, short_b)
  draw(other, short_a)
  tab.pointer_up()
  expect printed(tab) == "two eggs" and printed(other) == "two eggs"
  expect other.is_disabled("Undo")
}

test "drawing goes on when the browser's storage is full" {
  tab = open_with("two eggs")
  tab.set_storage_full(true)
  draw(tab, short_a)
  draw(tab, short_b)
  expect printed(tab) == "two eggs"
}

test "a saved poster that makes no sense is replaced by the opening one" {
  tab = open_still()
  tab.store(:local, "poster", `{"text": "a", "tape_width": 0}`)
  tab.reload()
  expect tab.value("Your words") == Sample.lunch.text
}
