import test_tabs { css }
import ./gestures { click_at, open_two_strips, order, selected, strip_a, strip_b, strokes_of }

with test_tabs

test "keys that are meant for the text field, the slider or a menu never change a strip" {
  set_time_limit(120s)
  tab = open_two_strips()
  tab.click("Move")
  tab.click("Next strip")
  for key in ["left", "right", "up", "down", "shift+left", "delete", "backspace"] {
    tab.press_in("Your words", key)
    tab.press_in("Tape width", key)
    tab.press_in("Download", key)
    if tab.count(css("[role=menu]")) == 0 { tab.press("enter") }
    tab.press(key)
    tab.press("escape")
    expect strokes_of(tab) == [strip_a, strip_b] and selected(tab) == 1
  }

  tab.press_in("Tape width", "right")
  expect tab.value("Tape width") == "60"
}

test "Escape selects none from a field too, and a press on a strip takes the keys from it" {
  tab = open_two_strips()
  field = each("Your words", "Tape width", "Download")
  tab.click("Move")
  tab.click("Next strip")
  tab.press_in(field, "escape")
  expect selected(tab) == 0
  click_at(tab, 400, 200)
  tab.press("delete")
  expect strokes_of(tab) == [strip_b]
}

test "by keyboard alone, a run of arrow keys moves a strip, and is one step" {
  tab = open_two_strips()
  tab.press_in("Move", "enter")
  tab.press_in("Next strip", "enter")
  for key in ["enter", "down", "down", "down", "shift+right", "shift+right"] { tab.press(key) }
  for key in ["up", "left", "right", "down", "delete"] { tab.press_in("Your words", key) }
  expect strokes_of(tab) == [strip_a, [(102, 530), (702, 530)]]
  expect tab.value("Your words") == order
  tab.press_in("Undo", "enter")
  expect strokes_of(tab) == [strip_a, strip_b] and tab.is_disabled("Undo")
}

test "each strip's run of arrow keys is its own step, and only Move has them" {
  tab = open_two_strips()
  tab.click("Move")
  tab.click("Next strip")
  for key in ["up", "left", "shift+up", "shift+left", "shift+left"] { tab.press(key) }
  tab.click("Next strip")
  for key in ["right", "shift+down"] { tab.press(key) }
  tab.click("Bend")
  tab.press("down")
  expect strokes_of(tab) == [[(88, 189), (688, 189)], [(110, 501), (710, 501)]]
  tab.click("Undo")
  expect strokes_of(tab) == [[(88, 189), (688, 189)], strip_b]
}
