import test_tabs { css }
import ./gestures { draw, first_letter, open_still, open_with, printed, queued }

with test_tabs

test "Fit words chooses the widest tape that holds them all" {
  tab = open_with("two eggs on rye with butter")
  draw(tab, [(100, 100), (500, 100)])
  expect queued(tab) == "butter"

  // The words take 92 slices and the torn ends 3.6, and 400 / 95.6 slices is 50.2 / 12 each. The
  // tape stops at the last whole step before the stroke's end, which rules out 50.
  tab.click("Fit words")
  expect tab.value("Tape width") == "49" and queued(tab) == ""
  tab.type("Tape width", "50")
  expect queued(tab) == "butter"
}

test "Fit words says so when nothing fits, and changes nothing" {
  tab = open_with("supercalifragilistic")
  draw(tab, [(100, 100), (200, 100)])
  tab.click("Fit words")
  expect tab.has_text(css(".toast"), "No width holds every word.")
  expect tab.value("Tape width") == "60"
}

test "a new shape stretches the drawing, and the pointer still lands where it points" {
  tab = open_with("soup\npie")
  draw(tab, [(900, 600), (1140, 600)])
  tab.click("Tall")
  expect tab.attribute(css("#poster"), "viewBox") == "0 0 900 1200"
  expect first_letter(tab, 1) == "translate(746.5 800.0) rotate(0.0)"
  draw(tab, [(100, 1100), (400, 1100)])
  expect first_letter(tab, 2) == "translate(171.5 1100.0) rotate(0.0)"
}

test "Upright tickets turns a ticket, until a strip's end interrupts it" {
  tab = open_with("soup and")
  draw(tab, [(500, 100), (360, 100)])
  expect first_letter(tab, 1) == "translate(428.5 100.0) rotate(180.0)"
  tab.click("Upright tickets")
  expect first_letter(tab, 1) == "translate(433.5 100.0) rotate(0.0)"
  draw(tab, [(100, 300), (400, 300)])
  expect first_letter(tab, 1) == "translate(428.5 100.0) rotate(180.0)"

  // The space before this word takes the two torn ends and one more slice.
  expect first_letter(tab, 2) == "translate(121.5 300.0) rotate(0.0)"
}

test "colors and small print change the look, and not the words" {
  tab = open_still()
  words = printed(tab)
  expect tab.count(css(".small-print")) == 9
  tab.click("Midnight")
  tab.click("Small print")
  expect tab.attribute(css("#poster > rect"), "fill") == "#1b2946"
  expect tab.count(css(".small-print")) == 0 and printed(tab) == words
}
