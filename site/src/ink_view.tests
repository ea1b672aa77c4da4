import test_tabs { BrowserTab, css }
import unicode
import ./gestures {
  draw, first_letter, leftward, open_still, open_with, queued, rightward, saved_poster, svg_of,
}
import ./letters { columns_of }

with test_tabs

fn open_drawn(text: Str, stroke: [(Int, Int)], is_upright: Bool = false) -> BrowserTab {
  tab = open_with(text)
  if is_upright { tab.click("Upright tickets") }
  draw(tab, stroke)
  tab
}

// The text of whatever matches, in the order that it's seen on the screen.
fn left_to_right(tab: BrowserTab, selector: Str) -> List<Text> {
  (texts, boxes) = (tab.texts(css(selector)), tab.bounding_boxes(css(selector)))
  placed = List.filled_by(texts.size, i => (boxes[i].x, texts[i].words().list().join("")))
  placed.sorted_by(((x, _)) => x.to_int_clamped()).map(((_, text)) => text)
}

fn upside_down(tab: BrowserTab, selector: Str) -> Text {
  tab.texts(css("{selector} text:not([transform$='rotate(0.0)'])")).join("")
}

// Whether they come in this order, from the top of the sheet to its foot.
fn is_stacked(tab: BrowserTab, selectors: [Str; 3]) -> Bool {
  middles = selectors.map(it => tab.bounding_boxes(css(it)).map(box => box.y + box.height / 2.0))
  middles[1].all(y => middles[0].all(above => above < y) and middles[2].all(below => y < below))
}

fn is_all_upright(tab: BrowserTab) -> Bool {
  tab.count(css("#poster text:not([transform$='rotate(0.0)'])")) == 0
}

// A tag's third corner is its tip, and its first is at the blunt end.
fn first_tag_points(tab: BrowserTab) -> Str {
  outline = tab.attribute(css(".stub path[fill]"), "d") else panic("there's no tag")
  xs = outline[1..].words().list().filter_map(corner => corner.cut(',').0.to_float())
  if xs[2] > xs[0] { "right" } else { "left" }
}

fn expect_same_with_switch_off(tab: BrowserTab) {
  picture = svg_of(tab)
  tab.click("Upright tickets")
  expect svg_of(tab) == picture
}

test "a leftward ticket is turned, and reads from left to right" {
  tab = open_drawn("two eggs on rye", leftward, is_upright: true)
  expect left_to_right(tab, ".stub text, .word") == ["01", "two", "eggs", "on", "rye"]
  expect left_to_right(tab, ".word text").join("") == "twoeggsonrye"
  expect is_all_upright(tab) and first_tag_points(tab) == "right"
}

test "turned tickets keep their own paper, with a perforation between them" {
  tab = open_drawn("two eggs\nhot tea", leftward, is_upright: true)
  expect left_to_right(tab, ".stub text, .word") == ["02", "hot", "tea", "01", "two", "eggs"]
  expect is_all_upright(tab)

  // The first ticket takes x from 966 to 1141, and the second from 791 to 951.
  expect tab.count(css(".stub path[stroke-dasharray][d='M951.0,125.2 951.0,74.8']")) == 1
  expect tab.count(css(".face[fill='#fffdf7'][d^='M1141.0,']")) == 1
  expect tab.count(css(".face[fill='#ffeb99'][d^='M951.0,']")) == 1

  // A turned stub is 50 long, which leaves 5 between the last letter and the perforation.
  expect first_letter(tab, 1) == "translate(1023.5 100.0) rotate(0.0)"
  expect first_letter(tab, 3) == "translate(848.5 100.0) rotate(0.0)"
}

test "a ticket that a crossing interrupts turns back" {
  tab = open_drawn("two eggs on rye", leftward, is_upright: true)
  draw(tab, [(890, 55), (890, 145)])
  expect first_letter(tab, 4) == "translate(848.5 100.0) rotate(180.0)"
  expect_same_with_switch_off(tab)
}

test "a ticket is turned while the rest of it is in the queue" {
  tab = open_drawn("two eggs on rye", [(900, 300), (680, 300)], is_upright: true)
  expect left_to_right(tab, ".stub text, .word") == ["01", "two", "eggs"]
  expect is_all_upright(tab) and queued(tab) == "on rye"
}

test "a rightward ticket is left alone" {
  expect_same_with_switch_off(open_drawn("two eggs on rye", rightward, is_upright: true))
}

test "a rightward ticket in Hebrew is turned, and reads from right to left" {
  tab = open_drawn("תה חם מאוד", rightward, is_upright: true)
  expect left_to_right(tab, ".stub text, .word text").reversed().join("") == "01תהחםמאוד"
  expect is_all_upright(tab) and first_tag_points(tab) == "left"
}

test "on the opening poster, ticket 06 is turned, but not 07, which has a fold" {
  tab = open_still()
  whatever = first_letter(tab, 25)
  tab.click("Upright tickets")
  pie = ".word:nth-of-type(n + 21):nth-of-type(-n + 24)"
  expect left_to_right(tab, "{pie} text").join("") == "Pie.Thenmorepie."
  degrees = first_letter(tab, 21).cut_last('(').1?.replace(")", "").to_float() else 180.0
  expect degrees < 10.0
  expect first_letter(tab, 25) == whatever
  expect tab.texts(css("#tally")) == ["41 of 41 words printed"]
}

// This measures the letters as the browser draws them. The other emoji are wide by anyone's count.
test "no emoji is drawn wider than the columns that it's given" {
  ranges = unicode.property_ranges("Emoji") else panic("Unicode lists its emoji")
  var letters: List<Text> = ["x"]
  for range in ranges.chunks(2) {
    for code in range[0]..=range[1] {
      c = Char.of(code) else continue
      if unicode.char_width(c) == 1 { letters.push("{c}") }
    }
  }

  tab = open_with(letters.join(" "))
  tab.type("Tape width", "30")
  for y in 50..450 by 50 { draw(tab, [(20, y), (1180, y)]) }
  boxes = tab.bounding_boxes(css(".word text"))
  expect letters.size > 200 and boxes.size == letters.size

  var too_wide = ""
  for i, letter in letters {
    if boxes[i].width > boxes[0].width * F64(columns_of(letter)) * 1.1 { too_wide.add(letter) }
  }

  expect too_wide == ""
}

test "a quantity in a Hebrew line is upright with it, and reads from left to right" {
  text = "פיצה x6\nפיצה 600g B6"
  tab = open_drawn(text, leftward)
  expect upside_down(tab, ".word") == ""
  expect left_to_right(tab, ".stub text, .word").reversed()
    == ["01", "פיצה", "x6", "02", "פיצה", "600g", "B6"]
  expect left_to_right(tab, ".word:not(:nth-of-type(1), :nth-of-type(3)) text").join("")
    == "B6600gx6"
  tab.click("Upright tickets")
  expect_same_with_switch_off(tab)

  tab.click("Clear tape")
  draw(tab, rightward)
  expect upside_down(tab, ".word") == text.words().list().join("")
  tab.click("Upright tickets")
  expect is_all_upright(tab)
}

test "a number on a line of its own faces the way of the line above, or else of the one below" {
  tab = open_drawn("600\nתה חם\n600\nCheck\n600", leftward)
  expect upside_down(tab, ".word:nth-of-type(-n + 4)") == ""
  expect upside_down(tab, ".word") == "Check600"
  expect left_to_right(tab, ".word:is(:nth-of-type(1), :nth-of-type(4)) text").join("") == "600600"
}

// Each letter is drawn by itself, so the browser mirrors none, and "≥" has its point on the right.
test "in a Hebrew line, the point of ≤ is toward the word, and that of ≥ toward the number" {
  text = "מחיר ≤ 50\nמחיר ≥ 9"
  tab = open_drawn(text, leftward)
  expect left_to_right(tab, ".word") == ["9", "≤", "מחיר", "50", "≥", "מחיר"]
  expect upside_down(tab, ".word") == ""
  expect svg_of(tab).chars.list().filter(c => c is '≤' | '≥') == ['≥', '≤']
  expect tab.value("Your words") == text and saved_poster(tab).text == text
}

test "in an English line, a sign is printed as it's typed" {
  tab = open_drawn("price ≤ 50", rightward)
  expect left_to_right(tab, ".word") == ["price", "≤", "50"] and is_all_upright(tab)
}

test "a Hebrew ticket's small print faces the way of its words, with the heading over them" {
  tab = open_drawn("שלום עולם", leftward)
  if each(false, true) { tab.click("Upright tickets") }
  expect is_all_upright(tab)
  expect left_to_right(tab, ".small-print text").join("") == "TABLE8*DINEIN*12:03"
  expect is_stacked(tab, [".small-print text", ".word", ".small-print path"])
}

test "a Hebrew ticket's small print is upside down when its words are" {
  tab = open_drawn("שלום עולם", rightward)
  expect upside_down(tab, ".word") == "שלוםעולם"
  expect upside_down(tab, ".small-print") == "TABLE8*DINEIN*12:03"
  expect is_stacked(tab, [".small-print path", ".word", ".small-print text"])
}

test "a line that starts with a quantity runs one way in the queue, and the other on the tape" {
  tab = open_with("x6 פיצה")
  expect tab.texts(css("#queue > :dir(ltr)")) == ["x6 פיצה"]
  draw(tab, leftward)
  expect upside_down(tab, ".word") == "" and left_to_right(tab, ".word") == ["פיצה", "x6"]
}

test "a quantity goes by its whole line, but small print only by the words that are printed" {
  tab = open_drawn("6 tea עוגת שוקולד", [(290, 100), (100, 100)])
  expect tab.count(css(".word")) == 2 and upside_down(tab, ".word") == "tea"
  expect queued(tab) == "עוגת שוקולד"
  expect upside_down(tab, ".small-print") == "TABLE8*DINEIN"
  expect is_stacked(tab, [".small-print path", ".word", ".small-print text"])

  tab.click("Clear tape")
  draw(tab, leftward)
  expect tab.count(css(".word")) == 4 and upside_down(tab, ".small-print") == ""
  expect is_stacked(tab, [".small-print text", ".word", ".small-print path"])
}
