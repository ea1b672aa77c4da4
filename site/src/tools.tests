import test_tabs { css }
import ./gestures {
  click_at, draw, first_letter, open_still, open_two_strips, open_with, order, point_at, printed,
  queued, selected, start_drawing, strip_a, strip_b, strokes_of, svg_of, words_where,
}

with test_tabs

test "the page opens in Draw, and no other tool starts a strip" {
  tab = open_two_strips()
  expect tab.attribute("Draw", "aria-pressed") == "true" and tab.is_disabled("Next strip")
  before = strokes_of(tab)
  for tool in ["Move", "Bend", "Cut"] {
    tab.click(tool)
    draw(tab, [(100, 700), (700, 700)])
    expect strokes_of(tab) == before
  }
}

test "a press selects the topmost strip, face or back, and bare sheet or Escape selects none" {
  tab = open_two_strips()
  draw(tab, [(200, 100), (360, 100), (360, 300)])
  tab.click("Move")
  for (x, y, expected) in [(360, 200, 3), (300, 225, 1), (300, 235, 0), (650, 475, 2)] {
    click_at(tab, x, y)
    expect selected(tab) == expected and tab.count(css(".outline")) == min(expected, 1)
  }

  tab.press("escape")
  expect selected(tab) == 0
}

test "Previous strip and Next strip go round every strip, even a hidden one" {
  tab = open_two_strips()
  draw(tab, [(50, 200), (750, 200)])
  tab.click("Bend")
  for expected in [1, 2, 3, 1] {
    tab.click("Next strip")
    expect selected(tab) == expected
  }

  tab.press("escape")
  for expected in [3, 2, 1, 3] {
    tab.click("Previous strip")
    expect selected(tab) == expected
  }
}

test "the tools fit a phone" {
  tab = open_two_strips()
  tab.resize(320, 640)
  tab.click("Move")
  tab.click("Next strip")
  expect not tab.overflows_horizontally(css("html"))
  expect tab.bounding_box(css("#aids")) == tab.bounding_box(css("#poster"))
  expect tab.bounding_boxes(css(".strip-buttons button")).all(it => 0.0 < it.x < 320.0 - it.width)
  expect not tab.overflows_horizontally(css(".strip-buttons"))
}

test "words make way for a strip in mid-drag, and Escape puts all back" {
  set_time_limit(120s)
  tab = open_two_strips()
  start = svg_of(tab)
  draw(tab, [(900, 60), (900, 340)])
  (first, second) = (first_letter(tab, 1), first_letter(tab, 2))
  before = svg_of(tab)
  tab.click("Move")
  start_drawing(tab, [(900, 200), (600, 200), (360, 200)])
  expect (first_letter(tab, 1), first_letter(tab, 2)) == (first, second)
  expect words_where(tab, at => at.y == 200.0 and at.x > 390.0) == "pizza with extra"
  expect words_where(tab, at => at.y == 500.0).starts_with("olives")
  expect "{printed(tab)} {queued(tab)}".trim() == order

  tab.press("escape")
  point_at(tab, 300, 200)
  tab.pointer_up()
  expect svg_of(tab) == before and selected(tab) == 3

  draw(tab, [(900, 200), (360, 200)])
  expect strokes_of(tab) == [strip_a, strip_b, [(360, 60), (360, 340)]]
  tab.press("escape")
  click_at(tab, 360, 200)
  expect selected(tab) == 3
  tab.click("Undo")
  expect svg_of(tab) == before
  tab.click("Undo")
  expect svg_of(tab) == start and tab.is_disabled("Undo")
}

test "a strip stops whole at the limit, and moving it back gives back the poster" {
  tab = open_two_strips()
  start = svg_of(tab)
  tab.click("Move")
  draw(tab, [(650, 200), (50, 200)])
  expect strokes_of(tab) == [[(-120, 200), (480, 200)], strip_b]
  expect words_where(tab, at => at.y == 200.0) == "one large pizza with extra"
  draw(tab, [(200, 200), (420, 200)])
  expect svg_of(tab) == start

  // Held by its edge, it needs the pointer to go further off the sheet than a stroke can.
  tab.click("Draw")
  draw(tab, [(900, 60), (900, 340)])
  tab.click("Move")
  draw(tab, [(875, 200), (-150, 200)])
  expect strokes_of(tab)[2] == [(-120, 60), (-120, 340)]
}

test "a shaky click, or a drag that ends where it began, is no step" {
  tab = open_two_strips()
  tab.click("Move")
  draw(tab, [(400, 200), (402, 201)])
  draw(tab, [(400, 500), (400, 600), (400, 500)])
  expect selected(tab) == 2 and tab.is_disabled("Undo")
}

test "whatever else is done to the tape in mid-drag drops the drag" {
  set_time_limit(120s)
  tab = open_two_strips()
  buttons = [
    "Bend", "Draw", "Next strip", "Reverse", "Later", "Tuck under", "Square", "Replay", "Remove",
  ]
  for button in buttons {
    tab.click("Move")
    start_drawing(tab, [(400, 200), (400, 300)])
    tab.press_in(button, "enter")
    after = strokes_of(tab)
    point_at(tab, 400, 350)
    tab.pointer_up()
    expect strokes_of(tab) == after and after.flatten().all(((_, y)) => y < 250 or y >= 500)
    tab.press("ctrl+z")
    expect strokes_of(tab) == [strip_a, strip_b] and tab.is_disabled("Undo")
  }
}

test "another tab's change ends a drag, and is kept" {
  set_time_limit(120s)
  tab = open_two_strips()
  other = open_still()
  tab.click("Move")
  start_drawing(tab, [(400, 500), (400, 600)])
  other.click("Move")
  click_at(other, 400, 200)
  other.click("Remove")
  point_at(tab, 400, 700)
  tab.pointer_up()
  expect strokes_of(tab) == [strip_b] and selected(tab) == 0 and tab.is_disabled("Undo")
}

test "a finger moves a strip, a second one is ignored, and an interrupted move is kept" {
  tab = open_two_strips()
  sheet = css("#poster")
  tab.click("Move")
  tab.finger_down(sheet, 400.0, 200.0)
  tab.finger_down(sheet, 400.0, 500.0, finger: 2)
  tab.finger_move(sheet, 400.0, 700.0, finger: 2)
  tab.finger_up(finger: 2)
  tab.finger_move(sheet, 450.0, 300.0)
  tab.cancel_touch()
  expect strokes_of(tab) == [[(150, 300), (750, 300)], strip_b] and selected(tab) == 1
}

test "choosing a tool drops a stroke that's being drawn" {
  tab = open_two_strips()
  start_drawing(tab, [(100, 700), (400, 700)])
  tab.press_in("Move", "enter")
  tab.pointer_up()
  expect strokes_of(tab) == [strip_a, strip_b]
}

test "Cut tears a strip in two, unless a piece would be too short" {
  tab = open_two_strips()
  start = svg_of(tab)
  tab.click("Cut")
  click_at(tab, 110, 200)
  expect tab.has_text(css(".toast"), "too short") and tab.is_disabled("Undo")

  click_at(tab, 360, 200)
  expect strokes_of(tab) == [[(100, 200), (360, 200)], [(360, 200), (700, 200)], strip_b]
  expect words_where(tab, at => at.y == 200.0 and at.x < 360.0) == "one large"
  expect words_where(tab, at => at.y == 200.0 and at.x > 360.0) == "pizza with extra"
  expect words_where(tab, at => at.y == 500.0) == "olives and two cold lemonades please"
  expect selected(tab) == 1

  tab.click("Next strip")
  tab.click("Remove")
  expect queued(tab) == "lemonades please"
  tab.click("Undo")
  tab.click("Undo")
  expect svg_of(tab) == start and tab.is_disabled("Undo")
}

test "where a strip crosses itself, Cut tears the upper paper, which then starts face up" {
  tab = open_with("")
  draw(tab, [(100, 300), (600, 300), (600, 100), (300, 100), (300, 600)])
  tab.click("Cut")
  tab.finger_down(css("#poster"), 320.0, 300.0)
  tab.finger_up()
  expect strokes_of(tab)[1] == [(300, 300), (300, 600)]
  tab.click("Remove")
  expect tab.count(css(".face")) > 0 and tab.count(css(".back, .curl")) == 0
}

test "a press in Cut that's dropped, interrupted or let go elsewhere cuts nothing" {
  tab = open_two_strips()
  tab.click("Cut")
  start_drawing(tab, [(400, 200)])
  tab.press("escape")
  tab.pointer_up()
  draw(tab, [(400, 200), (400, 400)])
  tab.finger_down(css("#poster"), 400.0, 500.0)
  tab.cancel_touch()
  expect selected(tab) == 2 and tab.is_disabled("Undo")
}

test "Bend makes a smooth dip through the pointer, live, and leaves the rest alone" {
  tab = open_two_strips()
  on_b = List.filled_by(5, i => first_letter(tab, 7 + i))
  start = svg_of(tab)
  tab.click("Bend")
  start_drawing(tab, [(400, 200), (400, 400), (400, 260)])
  expect words_where(tab, at => 215.0 < at.y < 300.0) == "pizza with extra"
  tab.pointer_up()

  [dip, other] = strokes_of(tab) else panic("expected two strips")
  expect dip.has((400, 260)) and other == strip_b
  expect dip[..2] == [(100, 200), (220, 200)] and dip[dip.size - 2..] == [(580, 200), (700, 200)]
  expect tab.count(css(".crease")) == 0
  expect words_where(tab, at => at.y < 300.0) == "one large pizza with extra olives"
  expect List.filled_by(5, i => first_letter(tab, 7 + i)) == on_b

  draw(tab, [(400, 500), (400, 600), (400, 500)])
  tab.click("Undo")
  expect svg_of(tab) == start and tab.is_disabled("Undo")
}
