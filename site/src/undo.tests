// Undo and Redo, by their buttons, by the keys and from the text field.
import random
import test_tabs { BoundingBox, BrowserTab, css }
import ./gestures {
  draw, first_letter, open_saved, open_still, open_two_strips, open_with, order, paste_over,
  printed, queued, rightward, saved_poster, selected, short_a, short_b, start_drawing, store_poster,
  strokes_of,
}
import ./samples { Sample }

with test_tabs

const stroke: List<(Int, Int)> = [(100, 100), (500, 100)]

test "Undo and Redo go a stroke at a time, and Undo brings back cleared tape" {
  tab = open_with("two eggs")
  draw(tab, short_a)
  draw(tab, short_b)
  tab.click("Undo")
  expect printed(tab) == "two"
  tab.click("Redo")
  expect printed(tab) == "two eggs" and tab.is_disabled("Redo")
  tab.click("Clear tape")
  expect printed(tab) == "" and tab.is_visible("Drag here to pull out some tape")
  tab.click("Undo")
  expect printed(tab) == "two eggs"
}

test "the keys undo a stroke that was drawn straight after typing" {
  tab = open_with("two eggs")
  draw(tab, short_a)
  tab.press("ctrl+z")
  expect printed(tab) == "" and tab.value("Your words") == "two eggs"
  tab.press("ctrl+shift+z")
  expect printed(tab) == "two"
}

test "Undo and Redo still go a step at a time when the browser's storage is full" {
  tab = open_with("two eggs")
  tab.set_storage_full(true)
  draw(tab, short_a)
  draw(tab, short_b)
  tab.click("Undo")
  expect printed(tab) == "two"
  tab.click("Redo")
  expect printed(tab) == "two eggs"
}

test "Undo goes back 200 steps, and no further" {
  set_time_limit(120s)
  tab = open_saved("", [])
  tab.click("Midnight")
  for press in 0..200 { tab.press_in(["Mustard", "Pickle"][press % 2], "enter") }
  tab.focus("Undo")
  for _ in 0..199 { tab.press("enter") }
  expect tab.is_enabled("Undo")
  tab.press("enter")
  expect tab.is_disabled("Undo") and saved_poster(tab).theme == :midnight
}

test "Undo, Redo, Clear tape, a pattern, Draw or another tab's change ends the selection" {
  set_time_limit(120s)
  tab = open_two_strips()
  tab.click("Midnight")
  tab.click("Undo")
  tab.click("Move")
  for ending in ["Redo", "Undo", "Draw", "Zigzag", "another tab", "Clear tape"] {
    tab.click("Move")
    tab.click("Next strip")
    tab.click("Bend")
    expect selected(tab) == 1
    if ending == "Zigzag" { tab.click("Draw for me") }
    if ending == "another tab" {
      store_poster(tab, "", [[(0, 9), (99, 9)]])
    } else {
      tab.click(ending)
    }

    expect selected(tab) == 0
  }

  expect tab.is_visible("Choose Draw to pull out some tape") and tab.is_disabled("Next strip")
}

test "with no step to take, the keys keep the selection in the field, and end it elsewhere" {
  key = each("ctrl+z", "ctrl+y")
  tab = open_saved("", [rightward])
  tab.click("Move")
  tab.click("Next strip")
  tab.press_in("Your words", key)
  expect tab.texts(css("#selected")) == ["Strip 1 of 1"]
  tab.press_in("Move", key)
  expect tab.texts(css("#selected")) == ["1 strip"]
}

test "Undo in the middle of a stroke drops only that stroke" {
  tab = open_with("two eggs")
  draw(tab, short_a)
  start_drawing(tab, short_b)
  tab.press("ctrl+z")
  tab.pointer_up()
  expect printed(tab) == "two"
}

test "in mid-stroke, Ctrl+Z drops the stroke and takes back no step" {
  tab = open_saved("", [])
  tab.click("Midnight")
  start_drawing(tab, stroke)
  if each(false, true) { tab.press("ctrl+z") } else { tab.press_in("Your words", "ctrl+z") }
  tab.pointer_up()
  expect strokes_of(tab) == [] and saved_poster(tab).theme == :midnight
}

test "in mid-stroke, the Undo button takes back a step and lets the stroke go on" {
  tab = open_saved("", [])
  tab.click("Midnight")
  start_drawing(tab, stroke)
  tab.press_in("Undo", "enter")
  tab.pointer_up()
  expect strokes_of(tab) == [stroke] and saved_poster(tab).theme == :tomato
}

test "Undo during a drag only drops that drag, by its key or its button" {
  tab = open_two_strips()
  if each(false, true) { tab.click("Midnight") }
  before = saved_poster(tab)
  tab.click("Move")
  start_drawing(tab, [(400, 200), (400, 300)])
  if each(false, true) { tab.press("ctrl+z") } else { tab.press_in("Undo", "enter") }
  expect first_letter(tab, 1) == "translate(171.5 200.0) rotate(0.0)"
  tab.pointer_up()
  expect saved_poster(tab) == before and selected(tab) == 1 and tab.is_disabled("Redo")
}

fn picture(tab: BrowserTab) -> List<BoundingBox> { tab.bounding_boxes(css(".face, .back, .word")) }

// Presses on a point of some strip's stroke, and works on whichever strip that selects.
fn work_at_random(tab: BrowserTab, edit rng: random.Rng) {
  before = strokes_of(tab)
  points = before.flatten().filter(((x, y)) => 20 < x < 1180 and 20 < y < 880)
  (x, y) = points[rng.below(points.size)]
  tool = ["Move", "Bend", "Cut"][rng.below(3)]
  to = if tool == "Cut" { (x, y) } else { (100 + rng.below(1000), 100 + rng.below(700)) }
  tab.click(tool)
  start_drawing(tab, [(x, y), to])
  expect "{printed(tab)} {queued(tab)}".trim() == order and strokes_of(tab) == before

  in_mid_drag = picture(tab)
  tab.pointer_up()
  if tool != "Cut" { expect picture(tab) == in_mid_drag }

  // The strips before and after the one that's selected are as they were.
  (after, place) = (strokes_of(tab), selected(tab))
  expect after.starts_with(before[..max(place - 1, 0)]) and after.ends_with(before[place..])
}

test "whatever is done to the strips, Undo and Redo give back each poster exactly" {
  set_time_limit(120s)
  var rng = random.new(u64(each(0..3)))
  tab = open_two_strips()
  tab.click("Draw for me")
  tab.click("Zigzag")
  var posters = [saved_poster(tab)].list()
  for step in 0..12 {
    if step % 3 < 2 {
      work_at_random(tab, edit rng)
    } else {
      button = ["Reverse", "Earlier", "Later", "Remove"][step / 3]
      if tab.is_enabled(button) { tab.click(button) }
    }

    if step % 4 == 0 and tab.is_enabled("Tuck under") {
      if posters.last() != saved_poster(tab) { posters.push(saved_poster(tab)) }
      tab.click("Tuck under")
    }

    if posters.last() != saved_poster(tab) { posters.push(saved_poster(tab)) }
  }

  expect posters.size > 6
  for poster in reverse posters[..posters.size - 1] {
    tab.press("ctrl+z")
    expect saved_poster(tab) == poster
  }

  for poster in posters[1..] {
    tab.press("ctrl+y")
    expect saved_poster(tab) == poster
  }
}

test "Undo brings back words that a sample replaced, and takes back typing all at once" {
  tab = open_still()
  tab.type("Your words", "my own")
  tab.click("Poem")
  expect tab.value("Your words") == Sample.poem.text
  tab.click("Undo")
  expect printed(tab) == "my own"
  tab.click("Undo")
  expect tab.value("Your words") == Sample.lunch.text and tab.is_disabled("Undo")
}

test "Undo brings back words that were typed and then typed over" {
  tab = open_still()
  tab.type("Your words", "my own poem")
  tab.type("Your words", "k")
  tab.click("Undo")
  expect tab.value("Your words") == "my own poem"
}

// Adds letters, erases some, or types over several. Each step adds a letter of its own.
fn edited(text: Str, edit rng: random.Rng, step: Int) -> Text {
  from = rng.below(text.size + 1)
  to = min(from + [0, 0, 0, 1, 1, 2, 5, 99][rng.below(8)], text.size)
  adds = to == from or (to - from > 1 and rng.chance(0.5))
  added = if adds { "abcdefghijklmnop"[step..step + 1] } else { "" }
  text[..from] + added.repeat(3) + text[to..]
}

fn has_in_order(whole: Str, part: Str) -> Bool {
  var found = 0
  for byte in whole.bytes {
    if found < part.size and part[found] == byte { found += 1 }
  }

  found == part.size
}

test "however the words are edited, Undo can bring back each version of them" {
  set_time_limit(120s)
  var rng = random.new(u64(each(0..6)))
  tab = open_with("")
  var written = List<Text>()
  for step in 0..16 {
    written.push(edited(written.last() else "", edit rng, step))
    paste_over(tab, written[step])
  }

  var reached: List<Text> = [tab.value("Your words")]
  while not tab.is_disabled("Undo") {
    tab.click("Undo")
    reached.push(tab.value("Your words"))
  }

  expect written.filter(text => not reached.any(it => has_in_order(it, text))) == []
}

test "in the field, Ctrl+Z takes back a stroke if that came last, and leaves the words" {
  tab = open_saved("pie", [])
  draw(tab, stroke)
  expect tab.texts(css("#tally")) == ["1 of 1 word printed"]
  tab.press_in("Your words", "ctrl+z")
  expect strokes_of(tab) == [] and tab.value("Your words") == "pie"
  expect tab.texts(css("#tally")) == ["0 of 1 word printed"]
}

// The field, the tape with its queue, and the saved poster all have these words.
fn expect_words(tab: BrowserTab, text: Str) {
  expect tab.value("Your words") == text and saved_poster(tab).text == text
  expect "{printed(tab)} {queued(tab)}".trim() == text.words().list().join(" ")
}

test "in the field, the keys for Undo and Redo go back and forth past a sample" {
  (undo, redo) = each(("ctrl+z", "ctrl+shift+z"), ("meta+z", "meta+shift+z"), ("ctrl+z", "ctrl+y"))
  tab = open_still()
  paste_over(tab, "3 pies")
  tab.click("Poem")
  tab.click("Your words")
  steps: List<(Str, Str)> = [
    (undo, "3 pies"),
    (undo, Sample.lunch.text),
    (redo, "3 pies"),
    (redo, Sample.poem.text),
  ]

  for (key, text) in steps {
    tab.press(key)
    expect_words(tab, text)
    expect tab.is_focused("Your words")
  }
}

test "in the field, Ctrl+Z adds nothing to words that Undo or another tab put there" {
  tab = open_saved("2 teas", [])
  tab.press_in("Your words", "ctrl+a")
  tab.press("backspace")
  tab.click("Undo")
  tab.press_in("Your words", "ctrl+z")
  expect_words(tab, "2 teas")

  paste_over(tab, "3 pies")
  other = open_still()
  paste_over(other, "4 soups")
  tab.press_in("Your words", "ctrl+z")
  expect_words(tab, "4 soups")
  expect_words(other, "4 soups")
}

type Step = paste | type_on | erase | sample | other_tab | unheard_tab | undo | redo

// What Undo and Redo are asked for by.
type Control = buttons | keys | browser_commands

// With Alt these keys aren't the page's, but a test still sends the browser's command with them.
const browser_undo = "ctrl+alt+z"
const browser_redo = "ctrl+alt+shift+z"

fn take_step(tab: BrowserTab, step: Step, number: Int, control: Control) {
  match step {
    :paste => paste_over(tab, "{number} pies")
    :type_on | :erase => {
      tab.press_in("Your words", "ctrl+end")
      tab.press(if step == :erase { "backspace" } else { "s" })
    }
    :sample => tab.click(Sample.all[number % Sample.all.size].label)
    :other_tab | :unheard_tab =>
      store_poster(tab, "{number} soups", [], is_heard: step == :other_tab)
    :undo if control == :keys => tab.press_in("Your words", "ctrl+z")
    :redo if control == :keys => tab.press_in("Your words", "ctrl+shift+z")
    :undo if control == :browser_commands => tab.press_in("Your words", browser_undo)
    :redo if control == :browser_commands => tab.press_in("Your words", browser_redo)
    :undo => if tab.is_enabled("Undo") { tab.click("Undo") }
    :redo => if tab.is_enabled("Redo") { tab.click("Redo") }
  }
}

// The words after each step. Undo and Redo may only give those that were had since another tab last
// wrote, since any older ones would wipe out its work.
fn words_after(steps: [Step], control: Control) -> List<Text> {
  tab = open_still()
  take_step(tab, :other_tab, 0, control)
  var had: List<Text> = [saved_poster(tab).text], since = 0
  for i, step in steps {
    take_step(tab, step, i + 1, control)
    text = saved_poster(tab).text
    if step is :other_tab | :unheard_tab { since = had.size }
    if step is :undo | :redo { expect had[since..].has(text) }
    if step != :unheard_tab { expect tab.value("Your words") == text }
    had.push(text)
  }

  tab.close()
  had
}

test "Undo and Redo only give words that were had, and the keys give the same as the buttons" {
  set_time_limit(120s)
  var rng = random.new(u64(each(0..4)))
  choices: List<Step> = [
    :paste, :type_on, :erase, :sample, :other_tab, :undo, :undo, :undo, :redo, :redo,
  ]
  steps = List.filled_by(24, _ => choices[rng.below(choices.size)])
  expect words_after(steps, :keys) == words_after(steps, :buttons)
  _ = words_after(steps, :browser_commands)
}

// A tab that's frozen hears of a change late, or never.
test "Undo and Redo keep another tab's work, even before this tab has heard of it" {
  set_time_limit(120s)
  steps: List<Step> = [:paste, :sample, :undo, :unheard_tab, each(Step.undo, Step.redo)]
  expect words_after(steps, each(Control.buttons, Control.keys)).last() == "4 soups"
}

test "in the field, the browser's own Undo does what the button does" {
  expect words_after([:paste, :sample, :undo, :undo], :browser_commands)[3..]
    == ["1 pies", "0 soups"]
}

test "in the field, the other keys still edit, and one with nothing to undo or redo does nothing" {
  tab = open_two_strips()
  tab.click("Move")
  tab.click("Next strip")
  for key in ["ctrl+z", "ctrl+shift+z", "ctrl+a", "z", "y", "left", "delete"] {
    tab.press_in("Your words", key)
  }

  expect tab.value("Your words") == "z" and selected(tab) == 1
}
