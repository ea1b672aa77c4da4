import test_tabs { BrowserTab, css }
import ./eye { is_within, paper_in }
import ./geometry { Vector }
import ./gestures {
  click_at, draw, first_letter, open_saved, open_two_strips, open_with, png_file_of, queued,
  saved_poster, selected, start_drawing, strip_a, strip_b, strokes_of, svg_of, words_where,
}

with test_tabs

fn enabled(tab: BrowserTab) -> Text {
  ["Reverse", "Earlier", "Later", "Tuck under", "Remove"].filter(it => tab.is_enabled(it)).join(" ")
}

test "each of a strip's buttons is disabled where it can't act" {
  tab = open_two_strips()
  expect enabled(tab) == ""
  tab.click("Move")
  expect enabled(tab) == ""
  tab.click("Next strip")
  expect enabled(tab) == "Reverse Later Tuck under Remove"
  tab.click("Next strip")
  expect enabled(tab) == "Reverse Earlier Tuck under Remove"
  expect tab.is_disabled("Undo")
}

test "Earlier puts a strip under its neighbor and reads it sooner, a step at a time" {
  set_time_limit(120s)
  tab = open_two_strips()
  strip_c: List<(Int, Int)> = [(360, 60), (360, 340)]
  draw(tab, strip_c)
  tab.click("Move")
  click_at(tab, 360, 200)
  tab.click("Earlier")
  tab.click("Earlier")
  expect selected(tab) == 1 and tab.is_disabled("Earlier")
  expect words_where(tab, at => at.x == 360.0) == "one large"
  expect words_where(tab, at => at.y == 200.0) == "pizza with extra olives and two cold"
  expect words_where(tab, at => at.y == 500.0) == "lemonades please"
  click_at(tab, 360, 200)
  expect selected(tab) == 2
  tab.click("Undo")
  expect strokes_of(tab) == [strip_a, strip_c, strip_b]
}

test "Reverse starts a strip at its other end, and a second gives back the poster" {
  set_time_limit(120s)
  tab = open_two_strips()
  start = svg_of(tab)
  tab.click("Move")
  click_at(tab, 400, 500)
  tab.click("Reverse")
  expect words_where(tab, at => at.y == 500.0) == "and two cold lemonades please"
  expect first_letter(tab, 7) == "translate(683.5 500.0) rotate(180.0)"
  expect strokes_of(tab) == [strip_a, strip_b.reversed()]
  tab.click("Reverse")
  expect svg_of(tab) == start
}

test "a new order outlasts a reload, which opens in Draw, and a new strip comes last" {
  tab = open_two_strips()
  tab.click("Move")
  click_at(tab, 400, 200)
  tab.click("Later")
  expect selected(tab) == 2
  tab.reload()
  expect tab.attribute("Draw", "aria-pressed") == "true"
  expect first_letter(tab, 1) == "translate(171.5 500.0) rotate(0.0)"
  draw(tab, [(100, 700), (300, 700)])
  expect strokes_of(tab) == [strip_b, strip_a, [(100, 700), (300, 700)]]
}

test "Remove, Delete or Backspace takes a strip away, and selects none" {
  set_time_limit(120s)
  key: Str? = each(none, "delete", "backspace")
  tab = open_two_strips()
  tab.click("Cut")
  tab.click("Next strip")
  if key is some(name) { tab.press(name) } else { tab.click("Remove") }
  expect selected(tab) == 0 and queued(tab) == "and two cold lemonades please"
  tab.press(key else "delete")
  expect strokes_of(tab) == [strip_b]
  tab.click("Undo")
  expect strokes_of(tab) == [strip_a, strip_b] and tab.is_disabled("Undo")
}

test "the keys still work once the button that has the focus is disabled" {
  set_time_limit(120s)
  tab = open_two_strips()
  tab.click("Move")
  tab.click("Next strip")
  tab.press_in("Later", "enter")
  tab.press("delete")
  expect strokes_of(tab) == [strip_b]
}

const upright_b: List<(Int, Int)> = [(600, 60), (600, 340)]

// The second strip crosses the first at (600, 200).
fn open_crossing(text: Str = "one large pizza") -> BrowserTab {
  tab = open_with(text)
  draw(tab, strip_a)
  draw(tab, upright_b)
  tab.reload()
  tab.click("Move")
  tab
}

fn tuck_at(tab: BrowserTab, x: Int, y: Int) {
  click_at(tab, x, y)
  tab.click("Tuck under")
}

fn shows_tucked(tab: BrowserTab) -> Bool { tab.attribute("Tuck under", "aria-pressed") == "true" }
fn tucks_of(tab: BrowserTab) -> List<Bool> { saved_poster(tab).strips().map(it => it.is_tucked) }

// Which way the paper that's painted last at a crossing runs. Tape that runs across reaches only
// 30 above and below it.
fn on_top(svg: Str, x: F64, y: F64) -> Str {
  top = paper_in(svg).last_where(it => is_within(Vector { x, y }, it.outline)) else return "nothing"
  if top.outline.all(corner => (corner.y - y).abs() < 31.0) { "across" } else { "down" }
}

test "a tucked strip stays selected, and lies under the first for the eye and for a press" {
  set_time_limit(120s)
  tab = open_crossing()
  expect on_top(svg_of(tab), 600.0, 200.0) == "down"
  tuck_at(tab, 600, 100)
  expect shows_tucked(tab) and tab.texts(css("#selected")) == ["Strip 2 of 2"]
  expect on_top(svg_of(tab), 600.0, 200.0) == "across" and strokes_of(tab) == [strip_a, upright_b]
  click_at(tab, 600, 200)
  expect selected(tab) == 1 and not shows_tucked(tab)
}

test "with no words, the PNG of a tucked strip is that of one that was laid first" {
  set_time_limit(120s)
  tab = open_crossing(text: "")
  on_top_png = png_file_of(tab)
  tuck_at(tab, 600, 100)
  tucked_png = png_file_of(tab)
  tab.click("Tuck under")
  tab.click("Earlier")
  expect tucked_png == png_file_of(tab) and tucked_png != on_top_png
}

test "a second press gives back the poster, and each press is a step" {
  set_time_limit(120s)
  tab = open_crossing()
  (start, saved) = (svg_of(tab), saved_poster(tab))
  tuck_at(tab, 600, 100)
  tucked = svg_of(tab)
  tab.click("Tuck under")
  expect svg_of(tab) == start and saved_poster(tab) == saved
  expect selected(tab) == 2 and not shows_tucked(tab)
  tab.click("Undo")
  expect svg_of(tab) == tucked and tucks_of(tab) == [false, true]
  tab.click("Undo")
  expect svg_of(tab) == start and tab.is_disabled("Undo")
}

test "of two tucked strips, the later is on top" {
  set_time_limit(120s)
  tab = open_crossing()
  start = svg_of(tab)
  tuck_at(tab, 600, 100)
  tuck_at(tab, 600, 200)
  expect tucks_of(tab) == [true, true] and svg_of(tab) == start
  click_at(tab, 600, 200)
  expect selected(tab) == 2
}

// The saved text lists the tucks in the order that they were made, until a strip is changed.
test "where three strips cross, a press selects the untucked one, or else the later tucked one" {
  set_time_limit(120s)
  tab = open_saved("", [
    [(300, 400), (900, 400)],
    [(600, 100), (600, 700)],
    [(400, 200), (800, 600)],
  ])
  tab.click("Move")
  tuck_at(tab, 450, 250)
  tuck_at(tab, 350, 400)
  expect (tab.stored(:local, "poster") else "").contains(`"tucked":[2,0]`)
  click_at(tab, 600, 400)
  expect tab.texts(css("#selected")) == ["Strip 2 of 3"]
  tab.click("Remove")
  click_at(tab, 600, 400)
  expect tab.texts(css("#selected")) == ["Strip 2 of 2"]
  expect tab.stored(:local, "poster")
    == `{"text":"","strokes":[[{"x":300,"y":400},{"x":900,"y":400}],`
      + `[{"x":400,"y":200},{"x":800,"y":600}]],"tucked":[0,1],"tape_width":60,"theme":"tomato",`
      + `"shape":"wide","has_small_print":true,"has_upright_words":false}`
}

test "a new strip isn't tucked, and a tucked one stays under it through Later and Earlier" {
  set_time_limit(120s)
  tab = open_crossing()
  tuck_at(tab, 600, 100)
  tab.click("Draw")
  draw(tab, [(500, 300), (900, 300)])
  expect tucks_of(tab) == [false, true, false]
  tab.click("Move")
  click_at(tab, 600, 100)
  tab.click("Later")
  expect tab.texts(css("#selected")) == ["Strip 3 of 3"] and shows_tucked(tab)
  svg = svg_of(tab)
  expect on_top(svg, 600.0, 200.0) == "across" and on_top(svg, 600.0, 300.0) == "across"
  for _ in 0..2 { tab.click("Earlier") }
  expect tucks_of(tab) == [true, false, false]
}

test "both pieces of a cut are tucked, and stay so when they're moved, reversed or bent" {
  set_time_limit(120s)
  tab = open_crossing()
  tuck_at(tab, 600, 100)
  tab.click("Cut")
  click_at(tab, 600, 280)
  expect tucks_of(tab) == [false, true, true]
  tab.click("Move")
  draw(tab, [(600, 100), (640, 100)])
  tab.click("Reverse")
  expect strokes_of(tab)[1] == [(640, 280), (640, 60)]
  expect on_top(svg_of(tab), 640.0, 200.0) == "across"
  tab.press_in("Reverse", "left")
  tab.click("Bend")
  draw(tab, [(630, 100), (700, 60)])
  expect strokes_of(tab)[1].size > 2 and tucks_of(tab) == [false, true, true]
}

test "a tuck outlasts a new shape and a reload, but not a pattern" {
  set_time_limit(120s)
  tab = open_crossing()
  tuck_at(tab, 600, 100)
  tab.click("Square")
  tab.reload()
  square = saved_poster(tab)
  expect tucks_of(tab) == [false, true] and on_top(svg_of(tab), 525.0, 233.0) == "across"
  tab.click("Draw for me")
  tab.click("Zigzag")
  expect saved_poster(tab).tucked.is_empty()
  tab.click("Undo")
  expect saved_poster(tab) == square
}

test "by keyboard alone, a strip is tucked, removed by Backspace and brought back tucked" {
  set_time_limit(120s)
  tab = open_crossing()
  tab.press_in("Previous strip", "enter")
  tab.press_in("Tuck under", each("enter", "space"))
  expect shows_tucked(tab) and tab.is_focused("Tuck under")
  tab.press_in("Your words", "backspace")
  expect tucks_of(tab) == [false, true]
  tab.press_in("Next strip", "backspace")
  expect strokes_of(tab) == [strip_a]
  tab.press("ctrl+z")
  expect strokes_of(tab) == [strip_a, upright_b] and tucks_of(tab) == [false, true]
}

test "words take the paper that a tuck uncovers and leave what it covers, even in mid-drag" {
  set_time_limit(120s)
  tab = open_crossing(text: "one large pizza with extra olives and two cold")
  expect words_where(tab, at => at.y == 200.0) == "one large pizza with extra"
  expect words_where(tab, at => at.x == 600.0) == "olives and two"
  tuck_at(tab, 600, 100)
  expect words_where(tab, at => at.y == 200.0) == "one large pizza with extra olives"
  expect words_where(tab, at => at.x == 600.0 and at.y < 170.0) == "and"
  expect words_where(tab, at => at.x == 600.0 and at.y > 230.0) == "two"

  start_drawing(tab, [(600, 100), (300, 100)])
  expect words_where(tab, at => at.y == 200.0) == "one large pizza with extra olives"
  expect words_where(tab, at => at.x == 300.0) == "and two" and queued(tab) == "cold"
}

test "Fit words counts the room that a tuck makes" {
  set_time_limit(120s)
  tab = open_crossing(text: "o".repeat(30))
  tab.click("Fit words")
  covered = tab.value("Tape width")
  tuck_at(tab, 600, 100)
  tab.click("Fit words")
  expect (covered, tab.value("Tape width"), queued(tab)) == ("55", "68", "")
}
