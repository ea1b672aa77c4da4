import test_tabs { css }
import ./gestures { draw, open_with, point_at, printed, start_drawing }

with test_tabs

test "a sharp corner folds the tape, and shows its back" {
  tab = open_with("soup")
  draw(tab, [(100, 100), (500, 100), (500, 230)])
  expect tab.count(css(".crease")) == 1 and tab.count(css(".back")) == 1
}

test "hovering or clicking lays no tape" {
  tab = open_with("soup")
  draw(tab, [(100, 100), (110, 100)])
  point_at(tab, 500, 100)
  expect tab.count(css(".face")) == 0
}

test "Escape drops the stroke that's being drawn" {
  tab = open_with("soup")
  start_drawing(tab, [(100, 100), (500, 100)])
  expect tab.count(css(".face")) > 0
  tab.press("escape")
  point_at(tab, 700, 100)
  tab.pointer_up()
  expect tab.count(css(".face")) == 0
}

test "a second finger neither bends the stroke nor ends it" {
  tab = open_with("two eggs")
  poster = css("#poster")
  tab.finger_down(poster, 100.0, 100.0)
  tab.finger_down(poster, 300.0, 600.0, finger: 2)
  tab.finger_move(poster, 600.0, 600.0, finger: 2)
  tab.finger_up(finger: 2)
  tab.finger_move(poster, 400.0, 100.0)
  tab.finger_up()
  expect printed(tab) == "two eggs" and tab.count(css(".crease")) == 0
}

test "a touch that's interrupted keeps its tape, and the next one can draw" {
  tab = open_with("two eggs")
  tab.finger_down(css("#poster"), 100.0, 100.0)
  tab.finger_move(css("#poster"), 240.0, 100.0)
  tab.cancel_touch()
  expect printed(tab) == "two" and tab.count(css(".print-head")) == 0
  draw(tab, [(100, 300), (240, 300)])
  expect printed(tab) == "two eggs"
}

test "a stroke may end off the sheet, but no word is printed there" {
  tab = open_with("two eggs")
  draw(tab, [(150, 400), (-200, 400)])
  expect printed(tab) == "two" and tab.count(css(".print-head")) == 0
}

test "a fold's flap is painted over the face, in the darker color of the back" {
  tab = open_with("")
  draw(tab, [(100, 100), (220, 100), (220, 221)])
  expect tab.attribute(css("g:has(.face) + g .back"), "fill") == "#d8d2c6"
  expect (tab.attribute(css(".back"), "d") else "").starts_with("M250.0,130.0 250.0,139.0")
}
