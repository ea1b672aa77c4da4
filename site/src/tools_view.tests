import test_tabs { BrowserTab, css }
import ./gestures {
  click_at, draw, first_letter, open_two_strips, queued, selected, strip_a, strip_b, strokes_of,
  svg_of, words_where,
}

with test_tabs

fn enabled(tab: BrowserTab) -> Text {
  ["Reverse", "Earlier", "Later", "Remove"].filter(it => tab.is_enabled(it)).join(" ")
}

test "each of a strip's buttons is disabled where it can't act" {
  tab = open_two_strips()
  expect enabled(tab) == ""
  tab.click("Move")
  expect enabled(tab) == ""
  tab.click("Next strip")
  expect enabled(tab) == "Reverse Later Remove"
  tab.click("Next strip")
  expect enabled(tab) == "Reverse Earlier Remove"
  expect tab.is_disabled("Undo")
}

test "Earlier puts a strip under its neighbor and reads it sooner, a step at a time" {
  tab = open_two_strips()
  strip_c: List<(Int, Int)> = [(360, 60), (360, 340)]
  draw(tab, strip_c)
  tab.click("Move")
  click_at(tab, 360, 200)
  tab.click("Earlier")
  tab.click("Earlier")
  expect selected(tab) == 1 and tab.is_disabled("Earlier")
  expect words_where(tab, at => at.x == 360.0) == "one large"
  expect words_where(tab, at => at.y == 200.0) == "pizza with extra olives and two cold"
  expect words_where(tab, at => at.y == 500.0) == "lemonades please"
  click_at(tab, 360, 200)
  expect selected(tab) == 2
  tab.click("Undo")
  expect strokes_of(tab) == [strip_a, strip_c, strip_b]
}

test "Reverse starts a strip at its other end, and a second gives back the poster" {
  tab = open_two_strips()
  start = svg_of(tab)
  tab.click("Move")
  click_at(tab, 400, 500)
  tab.click("Reverse")
  expect words_where(tab, at => at.y == 500.0) == "and two cold lemonades please"
  expect first_letter(tab, 7) == "translate(683.5 500.0) rotate(180.0)"
  expect strokes_of(tab) == [strip_a, strip_b.reversed()]
  tab.click("Reverse")
  expect svg_of(tab) == start
}

test "a new order outlasts a reload, which opens in Draw, and a new strip comes last" {
  tab = open_two_strips()
  tab.click("Move")
  click_at(tab, 400, 200)
  tab.click("Later")
  expect selected(tab) == 2
  tab.reload()
  expect tab.attribute("Draw", "aria-pressed") == "true"
  expect first_letter(tab, 1) == "translate(171.5 500.0) rotate(0.0)"
  draw(tab, [(100, 700), (300, 700)])
  expect strokes_of(tab) == [strip_b, strip_a, [(100, 700), (300, 700)]]
}

test "Remove, Delete or Backspace takes a strip away, and selects none" {
  key: Str? = each(none, "delete", "backspace")
  tab = open_two_strips()
  tab.click("Cut")
  tab.click("Next strip")
  if key is some(name) { tab.press(name) } else { tab.click("Remove") }
  expect selected(tab) == 0 and queued(tab) == "and two cold lemonades please"
  tab.press(key else "delete")
  expect strokes_of(tab) == [strip_b]
  tab.click("Undo")
  expect strokes_of(tab) == [strip_a, strip_b] and tab.is_disabled("Undo")
}

test "the keys still work once the button that has the focus is disabled" {
  tab = open_two_strips()
  tab.click("Move")
  tab.click("Next strip")
  tab.press_in("Later", "enter")
  tab.press("delete")
  expect strokes_of(tab) == [strip_b]
}
