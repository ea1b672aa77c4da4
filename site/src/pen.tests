import test_tabs { css, open_tab }
import ./gestures { draw, open_with, point_at, start_drawing }

with test_tabs

test "a sharp corner folds the tape, and shows its back" {
  tab = open_with("soup")
  draw(tab, [(100, 100), (500, 100), (500, 230)])
  expect tab.count(css(".crease")) == 1 and tab.count(css(".back")) == 1
}

test "hovering or clicking lays no tape" {
  tab = open_with("soup")
  draw(tab, [(100, 100), (110, 100)])
  point_at(tab, 500, 100)
  expect tab.count(css(".face")) == 0
}

test "Escape drops the stroke that's being drawn" {
  tab = open_with("soup")
  start_drawing(tab, [(100, 100), (500, 100)])
  expect tab.count(css(".face")) > 0
  tab.press("escape")
  point_at(tab, 700, 100)
  tab.pointer_up()
  expect tab.count(css(".face")) == 0
}
