import random
import test_tabs { BrowserTab, css }
import ./gestures {
  draw, open_saved, open_still, open_two_strips, open_with, paste_over, printed, queued,
  saved_poster, selected, store_poster,
}
import ./printing { words_of }
import ./samples { Sample }

with test_tabs

// The field, the tape with its queue, and the saved poster all have these words.
fn expect_words(tab: BrowserTab, text: Str) {
  expect tab.value("Your words") == text and saved_poster(tab).text == text
  expect "{printed(tab)} {queued(tab)}".trim() == text.words().list().join(" ")
}

test "in the field, the keys for Undo and Redo go back and forth past a sample" {
  (undo, redo) = each(("ctrl+z", "ctrl+shift+z"), ("meta+z", "meta+shift+z"), ("ctrl+z", "ctrl+y"))
  tab = open_still()
  paste_over(tab, "3 pies")
  tab.click("Poem")
  tab.click("Your words")
  steps: List<(Str, Str)> = [
    (undo, "3 pies"),
    (undo, Sample.lunch.text),
    (redo, "3 pies"),
    (redo, Sample.poem.text),
  ]

  for (key, text) in steps {
    tab.press(key)
    expect_words(tab, text)
    expect tab.is_focused("Your words")
  }
}

test "in the field, Ctrl+Z adds nothing to words that Undo or another tab put there" {
  tab = open_saved("2 teas", [])
  tab.press_in("Your words", "ctrl+a")
  tab.press("backspace")
  tab.click("Undo")
  tab.press_in("Your words", "ctrl+z")
  expect_words(tab, "2 teas")

  paste_over(tab, "3 pies")
  other = open_still()
  paste_over(other, "4 soups")
  tab.press_in("Your words", "ctrl+z")
  expect_words(tab, "4 soups")
  expect_words(other, "4 soups")
}

type Step = paste | type_on | erase | sample | other_tab | unheard_tab | undo | redo

// The ways to ask for Undo and Redo.
type Way = buttons | keys | browser_commands

// With Alt these keys aren't the page's, but a test still sends the browser's command with them.
const browser_undo = "ctrl+alt+z"
const browser_redo = "ctrl+alt+shift+z"

fn take_step(tab: BrowserTab, step: Step, number: Int, way: Way) {
  match step {
    :paste => paste_over(tab, "{number} pies")
    :type_on | :erase => {
      tab.press_in("Your words", "ctrl+end")
      tab.press(if step == :erase { "backspace" } else { "s" })
    }
    :sample => tab.click(Sample.all[number % Sample.all.size].label)
    :other_tab | :unheard_tab =>
      store_poster(tab, "{number} soups", [], is_heard: step == :other_tab)
    :undo if way == :keys => tab.press_in("Your words", "ctrl+z")
    :redo if way == :keys => tab.press_in("Your words", "ctrl+shift+z")
    :undo if way == :browser_commands => tab.press_in("Your words", browser_undo)
    :redo if way == :browser_commands => tab.press_in("Your words", browser_redo)
    :undo => if tab.is_enabled("Undo") { tab.click("Undo") }
    :redo => if tab.is_enabled("Redo") { tab.click("Redo") }
  }
}

// The words after each step. Undo and Redo may only give those that were had since another tab last
// wrote, since any older ones would wipe out its work.
fn words_after(steps: [Step], way: Way) -> List<Text> {
  tab = open_still()
  take_step(tab, :other_tab, 0, way)
  var had: List<Text> = [saved_poster(tab).text], since = 0
  for i, step in steps {
    take_step(tab, step, i + 1, way)
    text = saved_poster(tab).text
    if step is :other_tab | :unheard_tab { since = had.size }
    if step is :undo | :redo { expect had[since..].has(text) }
    if step != :unheard_tab { expect tab.value("Your words") == text }
    had.push(text)
  }

  tab.close()
  had
}

test "Undo and Redo only give words that were had, and the keys give the same as the buttons" {
  set_time_limit(120s)
  var rng = random.new(u64(each(0..4)))
  choices: List<Step> = [
    :paste, :type_on, :erase, :sample, :other_tab, :undo, :undo, :undo, :redo, :redo,
  ]
  steps = List.filled_by(24, _ => choices[rng.below(choices.size)])
  expect words_after(steps, :keys) == words_after(steps, :buttons)
  _ = words_after(steps, :browser_commands)
}

// A tab that's frozen hears of a change late, or never.
test "Undo and Redo keep another tab's work, even before this tab has heard of it" {
  set_time_limit(120s)
  steps: List<Step> = [:paste, :sample, :undo, :unheard_tab, each(Step.undo, Step.redo)]
  expect words_after(steps, each(Way.buttons, Way.keys)).last() == "4 soups"
}

test "in the field, the browser's own Undo does what the button does" {
  expect words_after([:paste, :sample, :undo, :undo], :browser_commands)[3..]
    == ["1 pies", "0 soups"]
}

test "in the field, the other keys still edit, and one with nothing to undo or redo does nothing" {
  tab = open_two_strips()
  tab.click("Move")
  tab.click("Next strip")
  for key in ["ctrl+z", "ctrl+shift+z", "ctrl+a", "z", "y", "left", "delete"] {
    tab.press_in("Your words", key)
  }

  expect tab.value("Your words") == "z" and selected(tab) == 1
}

// The queue's text that runs one way, which is "ltr" or "rtl".
fn queued_running(tab: BrowserTab, way: Str) -> Text {
  tab.texts(css("#queue > :dir({way})")).join(" ")
}

fn is_mark_on_the_right(tab: BrowserTab) -> Bool {
  (mark, queue) = (tab.bounding_box(css("#queue mark")), tab.bounding_box(css("#queue")))
  mark.x + mark.width > queue.x + queue.width - 1.0
}

test "English lines in the queue run from left to right, even after a Hebrew one" {
  tab = open_with("תה חם\n2 eggs, 3 teas\nCheck, please.")
  expect queued_running(tab, "ltr") == "2 eggs, 3 teas Check, please."
  expect queued_running(tab, "rtl") == "תה חם" and is_mark_on_the_right(tab)
}

test "a partly printed line keeps the direction of the whole line" {
  tab = open_with("אני רוצה Cola בבקשה\nCheck, please.")
  draw(tab, [(360, 200), (100, 200)])
  expect tab.texts(css("#queue mark")) == ["Cola"] and is_mark_on_the_right(tab)
  expect queued_running(tab, "rtl") == "Cola בבקשה"
  expect queued_running(tab, "ltr") == "Check, please."
}

// Each has the way that it runs in the text field, which isn't always its way on the tape. The
// field skips what's in an isolate, and shows both sides of U+2028 as one line.
const mixed_lines: List<(Text, Text)> = [
  ("Check, please.", "ltr"),
  ("2 תה Cola Pizza", "rtl"),
  ("Cola תה חם מאוד", "ltr"),
  ("x6 פיצה", "ltr"),
  ("600 + 5", "ltr"),
  ("\u{200f}Cola x6", "rtl"),
  ("\u{2067}תה\u{2069} to go", "ltr"),
  ("תה\u{2028}\u{2028}to go", "rtl"),
  (" \u{200f}", "rtl"),
  ("", "ltr"),
]

test "whatever the lines are, and however much is printed, each runs its own way in the queue" {
  set_time_limit(120s)
  var rng = random.new(u64(each(0..3)))
  var lines = mixed_lines + mixed_lines
  rng.shuffle(edit lines)
  tab = open_with(lines.map(((text, _)) => text).join("\n"))
  ways = lines.flat_map(((text, way)) => { words_of(text).map(word => (word.text(), way)) })

  for row in 1..9 {
    waiting = ways[tab.count(css(".word"))..]
    for way in ["ltr", "rtl"] {
      expect queued_running(tab, way) == waiting.filter(it => it.1 == way).map(it => it.0).join(" ")
    }

    // In a Hebrew line, "to go" is at the right edge, but its marked first word isn't.
    (mark, queue) = (tab.bounding_box(css("#queue mark")), tab.bounding_box(css("#queue")))
    expect (mark.x > queue.x + queue.width / 2.0) == (waiting[0].1 == "rtl")
    draw(tab, [(100, row * 100), (250 + rng.below(250), row * 100)])
  }
}

// The browser says which way the field runs. Some signs have a direction, and some letters don't.
test "whatever a line starts with, it runs the same way in the queue as in the field" {
  set_time_limit(120s)
  tab = open_with("")
  starts = "6 ( € 🥧 🇮🇱 Ⅷ ⓐ 寿 \u{967} \u{2b9} \u{301} \u{5f4} \u{61f} \u{60c} \u{666} \u{7c6}"
    + " \u{200e} \u{200f} \u{61c} \u{202b}"
  for start in starts.words() {
    for rest in ["tea", "תה"] {
      paste_over(tab, "{start} {rest}")
      way = if tab.count(css("#words:dir(rtl)")) == 1 { "rtl" } else { "ltr" }
      expect queued_running(tab, way).ends_with(rest)
    }
  }
}
