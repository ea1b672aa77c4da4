import test_tabs { css }
import ./gestures {
  click_at, download, draw, open_two_strips, open_with, selected, strokes_of, svg_of,
}

with test_tabs

test "the page opens in Draw, and no other tool starts a strip" {
  tab = open_two_strips()
  expect tab.attribute("Draw", "aria-pressed") == "true" and tab.is_disabled("Next strip")
  before = strokes_of(tab)
  for tool in ["Move", "Bend", "Cut"] {
    tab.click(tool)
    draw(tab, [(100, 700), (700, 700)])
    expect strokes_of(tab) == before
  }
}

test "a press selects the topmost strip, face or back, and bare sheet or Escape selects none" {
  tab = open_two_strips()
  draw(tab, [(200, 100), (360, 100), (360, 300)])
  tab.click("Move")
  for (x, y, expected) in [(360, 200, 3), (300, 225, 1), (300, 235, 0), (650, 475, 2)] {
    click_at(tab, x, y)
    expect selected(tab) == expected and tab.count(css(".outline")) == min(expected, 1)
  }

  tab.press("escape")
  expect selected(tab) == 0
}

test "Previous strip and Next strip go round every strip, even a hidden one" {
  tab = open_two_strips()
  draw(tab, [(50, 200), (750, 200)])
  tab.click("Bend")
  for expected in [1, 2, 3, 1] {
    tab.click("Next strip")
    expect selected(tab) == expected
  }

  tab.press("escape")
  for expected in [3, 2, 1, 3] {
    tab.click("Previous strip")
    expect selected(tab) == expected
  }
}

test "outside Draw, each strip's start shows its place and direction, even from off the sheet" {
  tab = open_with("")
  draw(tab, [(100, 200), (700, 200)])
  draw(tab, [(900, 800), (900, 400)])
  expect tab.count(css(".marker")) == 0
  tab.click("Cut")
  expect tab.texts(css(".marker")) == ["1", "2"]
  expect tab.attribute(css(".marker", text: "1"), "transform") == "translate(100 158)"
  expect tab.attribute(css(".marker", text: "2"), "transform") == "translate(858 800)"
  expect tab.attribute(css(".marker:first-child path"), "transform") == "rotate(0)"
  expect tab.attribute(css(".marker:last-child path"), "transform") == "rotate(270)"

  tab.store(:local, "poster", `{"strokes": [[{"x": -120, "y": 200}, {"x": 480, "y": 200}], []]}`)
  expect tab.attribute(css(".marker"), "transform") == "translate(40 158)"
}

test "Undo, Redo, Clear tape, a pattern, Draw or another tab's change ends the selection" {
  tab = open_two_strips()
  tab.click("Midnight")
  tab.click("Undo")
  tab.click("Move")
  for ending in ["Redo", "Undo", "Draw", "Zigzag", "another tab", "Clear tape"] {
    tab.click("Move")
    tab.click("Next strip")
    tab.click("Bend")
    expect selected(tab) == 1
    if ending == "Zigzag" { tab.click("Draw for me") }
    if ending == "another tab" {
      tab.store(:local, "poster", `{"strokes": [[{"x": 0, "y": 9}, {"x": 99, "y": 9}]]}`)
    } else {
      tab.click(ending)
    }

    expect selected(tab) == 0
  }

  expect tab.is_visible("Choose Draw to pull out some tape") and tab.is_disabled("Next strip")
}

test "no aid is in a download" {
  set_time_limit(120s)
  tab = open_two_strips()
  plain = (svg_of(tab), download(tab, "PNG, for sharing"))
  tab.click("Move")
  click_at(tab, 400, 200)
  expect (svg_of(tab), download(tab, "PNG, for sharing")) == plain
  expect selected(tab) == 1
}

test "the tools fit a phone" {
  tab = open_two_strips()
  tab.resize(320, 640)
  tab.click("Move")
  tab.click("Next strip")
  expect not tab.overflows_horizontally(css("html"))
  expect tab.bounding_box(css("#aids")) == tab.bounding_box(css("#poster"))
}
