import test_tabs { css }
import ./gestures { open_two_strips, selected, strip_a, strip_b, strokes_of }

with test_tabs

test "keys that are meant for the text field, the slider or a menu never change a strip" {
  set_time_limit(120s)
  tab = open_two_strips()
  tab.click("Move")
  tab.click("Next strip")
  for key in ["left", "right", "up", "down", "shift+left", "delete"] {
    tab.press_in("Your words", key)
    tab.press_in("Tape width", key)
    tab.press_in("Download", key)
    if tab.count(css("[role=menu]")) == 0 { tab.press("enter") }
    tab.press(key)
    tab.press("escape")
    expect strokes_of(tab) == [strip_a, strip_b] and selected(tab) == 1
  }

  tab.press_in("Tape width", "right")
  expect tab.value("Tape width") == "60"
}
