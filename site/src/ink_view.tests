import test_tabs { BrowserTab, css }
import ./gestures { draw, open_with }

with test_tabs

const leftward: List<(Int, Int)> = [(900, 300), (100, 300)]

fn open_upright(text: Str, stroke: [(Int, Int)]) -> BrowserTab {
  tab = open_with(text)
  tab.click("Upright tickets")
  draw(tab, stroke)
  tab
}

// The text of whatever matches, in the order that it's seen on the screen.
fn left_to_right(tab: BrowserTab, selector: Str) -> List<Text> {
  (texts, boxes) = (tab.texts(css(selector)), tab.bounding_boxes(css(selector)))
  placed = List.filled_by(texts.size, i => (boxes[i].x, texts[i].words().list().join("")))
  placed.sorted_by(((x, _)) => x.to_int_clamped()).map(((_, text)) => text)
}

fn is_all_upright(tab: BrowserTab) -> Bool {
  tab.count(css("#poster text:not([transform$='rotate(0.0)'])")) == 0
}

test "a leftward ticket is turned, and reads from left to right" {
  tab = open_upright("two eggs on rye", leftward)
  expect left_to_right(tab, ".stub text, .word") == ["01", "two", "eggs", "on", "rye"]
  expect left_to_right(tab, ".word text").join("") == "twoeggsonrye"
  expect is_all_upright(tab)
}
