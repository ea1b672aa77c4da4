// Steps that the page tests share. Positions are in the poster's own units.
import test_tabs { BrowserTab, css }

pub fn point_at(tab: BrowserTab, x: Int, y: Int) {
  scale = tab.bounding_box(css("#poster")).width / 1200.0
  tab.point_at(css("#poster"), F64(x) * scale, F64(y) * scale)
}

// Draws through the corners, and keeps the button down.
pub fn start_drawing(tab: BrowserTab, corners: [(Int, Int)]) {
  for i, (x, y) in corners {
    point_at(tab, x, y)
    if i == 0 { tab.pointer_down() }
  }
}

pub fn draw(tab: BrowserTab, corners: [(Int, Int)]) {
  start_drawing(tab, corners)
  tab.pointer_up()
}
