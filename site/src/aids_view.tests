import test_tabs { BrowserTab, css }
import ./eye { corners_in, is_filled, letter_positions_in }
import ./geometry { Vector }
import ./gestures { click_at, draw, open_still, open_with, order, strip_a, svg_of }

with test_tabs

// The shapes that are cut out of the outline. The mask's first child is its white ground.
fn masked_area(tab: BrowserTab) -> Text {
  expect tab.attribute(css(".outline"), "mask") == "url(#unprinted)"
  List
    .filled_by(tab.count(css("#unprinted path")), i => {
      tab.attribute(css("#unprinted path:nth-child({i + 2})"), "d") else panic("a path has a shape")
    })
    .join("")
}

test "the opening poster's strip is outlined all round, and over none of its letters" {
  tab = open_still()
  letters = letter_positions_in(svg_of(tab))
  tab.click("Move")
  tab.click("Next strip")
  area = masked_area(tab)
  expect letters.size > 300 and letters.all(it => is_filled(it, area))

  // It's only broken at the three loops and the one fold where it passes under words.
  edges = tab.attribute(css(".outline path:first-child"), "d") else panic("there's no outline")
  points = corners_in(edges.replace("M", " "))
  expect 0 < points.count(it => is_filled(it, area)) < points.size / 20
}

test "the outline of a covered strip keeps off the words of the strip that's over it" {
  tab = open_with(order)
  draw(tab, [(300, 60), (300, 340)])
  draw(tab, strip_a)
  tab.click("Move")
  click_at(tab, 300, 100)
  area = masked_area(tab)
  expect is_filled(Vector { x: 270.0, y: 200.0 }, area)
  expect not is_filled(Vector { x: 270.0, y: 100.0 }, area)
}
