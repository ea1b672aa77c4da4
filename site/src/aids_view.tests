import test_tabs { BrowserTab, css }
import ./eye { corners_in, is_filled, letter_positions_in }
import ./geometry { Vector }
import ./gestures {
  click_at, draw, open_still, open_two_strips, open_with, order, png_file_of, selected,
  store_poster, strip_a, svg_of,
}

with test_tabs

// The shapes that are cut out of the outline. The mask's first child is its white ground.
fn masked_area(tab: BrowserTab) -> Text {
  expect tab.attribute(css(".outline"), "mask") == "url(#unprinted)"
  List
    .filled_by(tab.count(css("#unprinted path")), i => {
      tab.attribute(css("#unprinted path:nth-child({i + 2})"), "d") else panic("a path has a shape")
    })
    .join("")
}

test "the opening poster's strip is outlined all round, and over none of its letters" {
  tab = open_still()
  letters = letter_positions_in(svg_of(tab))
  tab.click("Move")
  tab.click("Next strip")
  area = masked_area(tab)
  expect letters.size > 300 and letters.all(it => is_filled(it, area))

  // It's only broken at the three loops and the one fold where it passes under words.
  edges = tab.attribute(css(".outline path:first-child"), "d") else panic("there's no outline")
  points = corners_in(edges.replace("M", " "))
  expect 0 < points.count(it => is_filled(it, area)) < points.size / 20
}

test "the outline of a covered strip keeps off the words of the strip that's over it" {
  tab = open_with(order)
  draw(tab, [(300, 60), (300, 340)])
  draw(tab, strip_a)
  tab.click("Move")
  click_at(tab, 300, 100)
  area = masked_area(tab)
  expect is_filled(Vector { x: 270.0, y: 200.0 }, area)
  expect not is_filled(Vector { x: 270.0, y: 100.0 }, area)
}

test "outside Draw, each strip's start shows its place and direction, even from off the sheet" {
  tab = open_with("")
  draw(tab, [(100, 200), (700, 200)])
  draw(tab, [(900, 800), (900, 400)])
  expect tab.count(css(".marker")) == 0
  tab.click("Cut")
  expect tab.texts(css(".marker")) == ["1", "2"]
  expect tab.attribute(css(".marker", text: "1"), "transform") == "translate(100 158)"
  expect tab.attribute(css(".marker", text: "2"), "transform") == "translate(858 800)"
  expect tab.attribute(css(".marker:first-child path"), "transform") == "rotate(0)"
  expect tab.attribute(css(".marker:last-child path"), "transform") == "rotate(270)"

  store_poster(tab, "", [[(-120, 200), (480, 200)], []])
  expect tab.attribute(css(".marker"), "transform") == "translate(40 158)"
}

test "no aid is in a download" {
  set_time_limit(120s)
  tab = open_two_strips()
  plain = (svg_of(tab), png_file_of(tab))
  tab.click("Move")
  click_at(tab, 400, 200)
  expect (svg_of(tab), png_file_of(tab)) == plain
  expect selected(tab) == 1
}
