import codec
import sha256 { sha256 }
import test_tabs { css }
import ./gestures { draw, leftward, open_still, open_with, png_file_of, svg_file_of, svg_of }
import ./samples { Sample }

with test_tabs

// Reads the words' letters out of an SVG file.
fn spelling_in(svg: Str) -> Text {
  var letters = ""
  for group in svg.split_text(`class="word"`).list()[1..] {
    (word, _) = group.cut_text("</g>")
    for element in word.split_text("</text>") { letters.add(element.cut_last('>').1 else "") }
  }

  letters
}

test "the SVG has the whole poster, even in the middle of a replay" {
  tab = open_still()
  tab.click("Replay")
  file = svg_file_of(tab)
  expect file.name == "order-ticket.svg"
  expect spelling_in(file.text()) == Sample.lunch.text.words().list().join("")
  expect not file.text().contains("print-head") and tab.count(css(".toast")) == 0
}

test "a download escapes its text, and warns of words that it leaves out" {
  tab = open_with("<b>& and more")
  draw(tab, [(100, 100), (250, 100)])
  expect spelling_in(svg_of(tab)) == "&lt;b&gt;&amp;"
  expect tab.has_text(css(".toast"), "Saved without the 2 words in the queue.")
}

test "the PNG is three times the size of the sheet" {
  tab = open_still()
  tab.click("Tall")
  file = png_file_of(tab)
  expect file.body[1..4] == "PNG".bytes
  expect (file.body.be32(16), file.body.be32(20)) == (some(2700), some(3600))
}

test "a character that an SVG file can't hold is spacing, and doesn't spoil a download" {
  tab = open_with("a\u{ffff}b\u{1}c\u{fffe}d")
  draw(tab, [(100, 100), (450, 100)])
  expect spelling_in(svg_of(tab)) == "abcd"
  expect png_file_of(tab).name == "order-ticket.png"
}

// The digest is of the file that the page made of this poster before there was tucking.
test "a poster that was saved with no tucks downloads byte for byte as it did" {
  tab = open_still()
  across = `[{"x": 100, "y": 200}, {"x": 700, "y": 200}]`
  folded = `[{"x": 300, "y": 60}, {"x": 300, "y": 500}, {"x": 900, "y": 500}]`
  text = `"one large pizza with extra olives and tea"`
  tab.store(:local, "poster", "\{\"text\": {text}, \"strokes\": [{across}, {folded}]}")
  tab.reload()
  expect codec.hex(sha256(svg_file_of(tab).body))
    == "484dd87e3e6b6633a947c37f779f49265183bba5d8bd8a1b6d987ffe529fd109"
}

// The digest is of the file that the page made of this poster before quantities faced their lines.
test "a poster with no right-to-left letter downloads byte for byte as it did" {
  tab = open_with("600\npizza x6 (600g)\nprice ≤ 50\nI\n🥧\n\u{666} 寿司 B6\nx6")
  draw(tab, leftward)
  draw(tab, [(50, 300), (1150, 300)])
  tab.click("Upright tickets")
  expect codec.hex(sha256(svg_file_of(tab).body))
    == "1a0bab908aa2e2e524f84ceb44c0a7493f5204de784c8a5da1061d5305994849"
}
