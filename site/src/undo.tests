import test_tabs { css }
import ./gestures { draw, open_saved, rightward, saved_poster, start_drawing, strokes_of }

with test_tabs

const stroke: List<(Int, Int)> = [(100, 100), (500, 100)]

test "in the field, Ctrl+Z takes back a stroke if that came last, and leaves the words" {
  tab = open_saved("pie", [])
  draw(tab, stroke)
  expect tab.texts(css("#tally")) == ["1 of 1 word printed"]
  tab.press_in("Your words", "ctrl+z")
  expect strokes_of(tab) == [] and tab.value("Your words") == "pie"
  expect tab.texts(css("#tally")) == ["0 of 1 word printed"]
}

test "in mid-stroke, Ctrl+Z drops the stroke and takes back no step" {
  tab = open_saved("", [])
  tab.click("Midnight")
  start_drawing(tab, stroke)
  if each(false, true) { tab.press("ctrl+z") } else { tab.press_in("Your words", "ctrl+z") }
  tab.pointer_up()
  expect strokes_of(tab) == [] and saved_poster(tab).theme == :midnight
}

test "in mid-stroke, the Undo button takes back a step and lets the stroke go on" {
  tab = open_saved("", [])
  tab.click("Midnight")
  start_drawing(tab, stroke)
  tab.press_in("Undo", "enter")
  tab.pointer_up()
  expect strokes_of(tab) == [stroke] and saved_poster(tab).theme == :tomato
}

test "with no step to take, the keys keep the selection in the field, and end it elsewhere" {
  key = each("ctrl+z", "ctrl+y")
  tab = open_saved("", [rightward])
  tab.click("Move")
  tab.click("Next strip")
  tab.press_in("Your words", key)
  expect tab.texts(css("#selected")) == ["Strip 1 of 1"]
  tab.press_in("Move", key)
  expect tab.texts(css("#selected")) == ["1 strip"]
}

test "Undo goes back 200 steps, and no further" {
  set_time_limit(120s)
  tab = open_saved("", [])
  tab.click("Midnight")
  for press in 0..200 { tab.press_in(["Mustard", "Pickle"][press % 2], "enter") }
  tab.focus("Undo")
  for _ in 0..199 { tab.press("enter") }
  expect tab.is_enabled("Undo")
  tab.press("enter")
  expect tab.is_disabled("Undo") and saved_poster(tab).theme == :midnight
}
