// Steps that the page tests share. Positions are in the poster's own units.
import test_tabs { BrowserTab, css }

pub fn point_at(tab: BrowserTab, x: Int, y: Int) { tab.point_at(css("#poster"), F64(x), F64(y)) }

// Draws through the corners, and keeps the button down.
pub fn start_drawing(tab: BrowserTab, corners: [(Int, Int)]) {
  for i, (x, y) in corners {
    point_at(tab, x, y)
    if i == 0 { tab.pointer_down() }
  }
}

pub fn draw(tab: BrowserTab, corners: [(Int, Int)]) {
  start_drawing(tab, corners)
  tab.pointer_up()
}

// The words on the poster, from the start of the tape.
pub fn printed(tab: BrowserTab) -> Text {
  tab.texts(css(".word")).map(word => word.words().list().join("")).join(" ")
}

pub fn queued(tab: BrowserTab) -> Text { tab.texts(css("#queue")).join("") }
