import random
import test_tabs { BrowserTab, css }
import ./gestures { draw, open_with, paste_over, printed, queued }
import ./printing { words_of }

with test_tabs

test "words wait in the queue until there's tape for them" {
  tab = open_with("two eggs on rye")
  expect (printed(tab), queued(tab)) == ("", "two eggs on rye")

  draw(tab, [(100, 100), (320, 100)])
  expect (printed(tab), queued(tab)) == ("two eggs", "on rye")
  expect tab.texts(css("#tally")) == ["2 of 4 words printed"]

  draw(tab, [(100, 300), (320, 300)])
  expect (printed(tab), queued(tab)) == ("two eggs on rye", "")
  expect tab.is_visible("Order up!")
}

test "the queue marks the word that's next, and keeps the breaks between the rest" {
  tab = open_with("two eggs crème  brûlée\n\n寿司 x2")
  draw(tab, [(100, 100), (320, 100)])
  expect tab.texts(css("#queue mark")) == ["crème"]
  expect queued(tab) == "crème brûlée 寿司 x2"

  // Reading the text gives a space for a line break, so that's told by the queue's height.
  two_lines = tab.bounding_box(css("#queue")).height
  tab.type("Your words", "two eggs crème brûlée x2")
  expect tab.bounding_box(css("#queue")).height < two_lines * 0.6
}

test "with no words, the tape is blank and the queue asks for some" {
  tab = open_with(" \n ")
  draw(tab, [(100, 100), (400, 100)])
  expect printed(tab) == ""
    and tab.is_visible("There's nothing to print. Type or paste some words.")
}

test "a word that's too long for any stretch holds up the queue, which says why" {
  tab = open_with("supercalifragilistic pie")
  draw(tab, [(100, 100), (400, 100), (400, 300), (700, 300)])
  expect (printed(tab), queued(tab)) == ("", "supercalifragilistic pie")
  expect tab.is_visible("Draw a long stretch, with no folds or crossings, to print:")
  draw(tab, [(100, 600), (700, 600)])
  expect (printed(tab), queued(tab)) == ("supercalifragilistic pie", "")
}

// The queue's text that runs one way, which is "ltr" or "rtl".
fn queued_running(tab: BrowserTab, way: Str) -> Text {
  tab.texts(css("#queue > :dir({way})")).join(" ")
}

fn is_mark_on_the_right(tab: BrowserTab) -> Bool {
  (mark, queue) = (tab.bounding_box(css("#queue mark")), tab.bounding_box(css("#queue")))
  mark.x + mark.width > queue.x + queue.width - 1.0
}

test "English lines in the queue run from left to right, even after a Hebrew one" {
  tab = open_with("תה חם\n2 eggs, 3 teas\nCheck, please.")
  expect queued_running(tab, "ltr") == "2 eggs, 3 teas Check, please."
  expect queued_running(tab, "rtl") == "תה חם" and is_mark_on_the_right(tab)
}

test "a partly printed line keeps the direction of the whole line" {
  tab = open_with("אני רוצה Cola בבקשה\nCheck, please.")
  draw(tab, [(360, 200), (100, 200)])
  expect tab.texts(css("#queue mark")) == ["Cola"] and is_mark_on_the_right(tab)
  expect queued_running(tab, "rtl") == "Cola בבקשה"
  expect queued_running(tab, "ltr") == "Check, please."
}

// Each has the way that it runs in the text field, which isn't always its way on the tape. The
// field skips what's in an isolate, and shows both sides of U+2028 as one line.
const mixed_lines: List<(Text, Text)> = [
  ("Check, please.", "ltr"),
  ("2 תה Cola Pizza", "rtl"),
  ("Cola תה חם מאוד", "ltr"),
  ("x6 פיצה", "ltr"),
  ("600 + 5", "ltr"),
  ("\u{200f}Cola x6", "rtl"),
  ("\u{2067}תה\u{2069} to go", "ltr"),
  ("תה\u{2028}\u{2028}to go", "rtl"),
  (" \u{200f}", "rtl"),
  ("", "ltr"),
]

test "whatever the lines are, and however much is printed, each runs its own way in the queue" {
  set_time_limit(120s)
  var rng = random.new(u64(each(0..3)))
  var lines = mixed_lines + mixed_lines
  rng.shuffle(edit lines)
  tab = open_with(lines.map(((text, _)) => text).join("\n"))
  ways = lines.flat_map(((text, way)) => { words_of(text).map(word => (word.text(), way)) })

  for row in 1..9 {
    waiting = ways[tab.count(css(".word"))..]
    for way in ["ltr", "rtl"] {
      expect queued_running(tab, way) == waiting.filter(it => it.1 == way).map(it => it.0).join(" ")
    }

    // In a Hebrew line, "to go" is at the right edge, but its marked first word isn't.
    (mark, queue) = (tab.bounding_box(css("#queue mark")), tab.bounding_box(css("#queue")))
    expect (mark.x > queue.x + queue.width / 2.0) == (waiting[0].1 == "rtl")
    draw(tab, [(100, row * 100), (250 + rng.below(250), row * 100)])
  }
}

// The browser says which way the field runs. Some signs have a direction, and some letters don't.
test "whatever a line starts with, it runs the same way in the queue as in the field" {
  set_time_limit(120s)
  tab = open_with("")
  starts = "6 ( € 🥧 🇮🇱 Ⅷ ⓐ 寿 \u{967} \u{2b9} \u{301} \u{5f4} \u{61f} \u{60c} \u{666} \u{7c6}"
    + " \u{200e} \u{200f} \u{61c} \u{202b}"
  for start in starts.words() {
    for rest in ["tea", "תה"] {
      paste_over(tab, "{start} {rest}")
      way = if tab.count(css("#words:dir(rtl)")) == 1 { "rtl" } else { "ltr" }
      expect queued_running(tab, way).ends_with(rest)
    }
  }
}
