// Steps that the page tests share. Positions are in the poster's own units.
import json
import test_tabs { BrowserTab, TestFile, becomes_true, css, open_blank_tab }
import ./eye { corners_in }
import ./geometry { Vector }
import ./poster { Poster }
import ./strokes { stroke_through }

// Opens the page for someone who wants less motion, so the tape is there at once.
pub fn open_still() -> BrowserTab {
  tab = open_blank_tab()
  tab.set_reduced_motion(true)
  tab.visit("/")
  tab
}

// Opens the page with these words, and no tape.
pub fn open_with(text: Str) -> BrowserTab {
  tab = open_still()
  tab.click("Clear tape")
  tab.type("Your words", "")
  tab.paste("Your words", text)
  tab
}

// Saves a poster as another tab would. This tab hears of it, unless `is_heard` is false.
pub fn store_poster(
  tab: BrowserTab,
  text: Str,
  strokes: [List<(Int, Int)>],
  is_heard: Bool = true,
) {
  poster = Poster { text, strokes: strokes.map(it => stroke_through(it)) }
  tab.store(:local, "poster", json.encode(poster), is_heard: is_heard)
}

// Opens the page on a poster that was saved earlier, so there's nothing to undo.
pub fn open_saved(text: Str, strokes: [List<(Int, Int)>]) -> BrowserTab {
  tab = open_still()
  store_poster(tab, text, strokes)
  tab.reload()
  tab
}

pub fn paste_over(tab: BrowserTab, text: Str) {
  tab.press_in("Your words", "ctrl+a")
  tab.paste("Your words", text)
}

pub fn point_at(tab: BrowserTab, x: Int, y: Int) { tab.point_at(css("#poster"), F64(x), F64(y)) }

// Draws through the corners, and keeps the button down.
pub fn start_drawing(tab: BrowserTab, corners: [(Int, Int)]) {
  for i, (x, y) in corners {
    point_at(tab, x, y)
    if i == 0 { tab.pointer_down() }
  }
}

pub fn draw(tab: BrowserTab, corners: [(Int, Int)]) {
  start_drawing(tab, corners)
  tab.pointer_up()
}

pub fn click_at(tab: BrowserTab, x: Int, y: Int) { draw(tab, [(x, y)]) }

pub const leftward: List<(Int, Int)> = [(1150, 100), (50, 100)]
pub const rightward: List<(Int, Int)> = [(50, 100), (1150, 100)]

// Each of these has room for one short word.
pub const short_a: List<(Int, Int)> = [(100, 100), (240, 100)]
pub const short_b: List<(Int, Int)> = [(100, 300), (240, 300)]

pub const order = "one large pizza with extra olives and two cold lemonades please"
pub const strip_a: List<(Int, Int)> = [(100, 200), (700, 200)]
pub const strip_b: List<(Int, Int)> = [(100, 500), (700, 500)]

// The first strip reads "one large pizza with extra olives". There's nothing to undo.
pub fn open_two_strips() -> BrowserTab {
  tab = open_with(order)
  draw(tab, strip_a)
  draw(tab, strip_b)
  tab.reload()
  tab
}

pub fn saved_poster(tab: BrowserTab) -> Poster {
  json.decode<Poster>(tab.stored(:local, "poster") else panic("nothing is saved"))
}

pub fn strokes_of(tab: BrowserTab) -> List<List<(Int, Int)>> {
  saved_poster(tab).strokes.map(stroke => stroke.map(point => (Int(point.x), Int(point.y))))
}

// The selected strip's number counts from 1, and is 0 if there's none.
pub fn selected(tab: BrowserTab) -> Int {
  ["Strip", number, ..] = tab.texts(css("#selected"))[0].words().list() else return 0
  number.to_int() else panic("a strip has a number")
}

fn download(tab: BrowserTab, choice: Str) -> TestFile {
  earlier = tab.downloads().size
  tab.click("Download")
  tab.click(choice)
  expect becomes_true(20s, () => tab.downloads().size > earlier)
  tab.downloads()[earlier]
}

pub fn png_file_of(tab: BrowserTab) -> TestFile { download(tab, "PNG, for sharing") }
pub fn svg_file_of(tab: BrowserTab) -> TestFile { download(tab, "SVG, for printing or editing") }
pub fn svg_of(tab: BrowserTab) -> Text { svg_file_of(tab).text() }

// The words on the poster, in the order that they're painted.
pub fn printed(tab: BrowserTab) -> Text {
  tab.texts(css(".word")).map(word => word.words().list().join("")).join(" ")
}

pub fn queued(tab: BrowserTab) -> Text { tab.texts(css("#queue")).join("") }

// The words whose first letters are in such a place.
pub fn words_where(tab: BrowserTab, is_there: fn(Vector) -> Bool) -> Text {
  var found = List<Text>()
  for i, word in printed(tab).words().list() {
    position = first_letter(tab, i + 1).replace("translate(", "").cut(')').0
    if is_there(corners_in(position.replace(" ", ","))[0]) { found.push(word) }
  }

  found.join(" ")
}

// The word's number counts from 1.
pub fn first_letter(tab: BrowserTab, word: Int) -> Text {
  tab.attribute(css(".word:nth-of-type({word}) text:first-of-type"), "transform") else ""
}
