// Steps that the page tests share. Positions are in the poster's own units.
import test_tabs { BrowserTab, TestFile, becomes_true, css, open_blank_tab }

// Opens the page for someone who wants less motion, so the tape is there at once.
pub fn open_still() -> BrowserTab {
  tab = open_blank_tab()
  tab.set_reduced_motion(true)
  tab.visit("/")
  tab
}

// Opens the page with these words, and no tape.
pub fn open_with(text: Str) -> BrowserTab {
  tab = open_still()
  tab.click("Clear tape")
  tab.type("Your words", "")
  tab.paste("Your words", text)
  tab
}

pub fn point_at(tab: BrowserTab, x: Int, y: Int) { tab.point_at(css("#poster"), F64(x), F64(y)) }

// Draws through the corners, and keeps the button down.
pub fn start_drawing(tab: BrowserTab, corners: [(Int, Int)]) {
  for i, (x, y) in corners {
    point_at(tab, x, y)
    if i == 0 { tab.pointer_down() }
  }
}

pub fn draw(tab: BrowserTab, corners: [(Int, Int)]) {
  start_drawing(tab, corners)
  tab.pointer_up()
}

pub fn download(tab: BrowserTab, choice: Str) -> TestFile {
  earlier = tab.downloads().size
  tab.click("Download")
  tab.click(choice)
  expect becomes_true(20s, () => tab.downloads().size > earlier)
  tab.downloads()[earlier]
}

// The words on the poster, in the order that they're painted.
pub fn printed(tab: BrowserTab) -> Text {
  tab.texts(css(".word")).map(word => word.words().list().join("")).join(" ")
}

pub fn queued(tab: BrowserTab) -> Text { tab.texts(css("#queue")).join("") }

// The word's number counts from 1.
pub fn first_letter(tab: BrowserTab, word: Int) -> Text {
  tab.attribute(css(".word:nth-of-type({word}) text:first-of-type"), "transform") else ""
}
