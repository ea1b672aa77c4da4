import json
import test_tabs { BrowserTab, css }
import ./gestures { open_still, printed, queued, saved_poster }
import ./poster { Poster }
import ./samples { Sample }

with test_tabs

fn paste_over(tab: BrowserTab, text: Str) {
  tab.press_in("Your words", "ctrl+a")
  tab.paste("Your words", text)
}

// The field, the tape with its queue, and the saved poster all have these words.
fn expect_words(tab: BrowserTab, text: Str) {
  expect tab.value("Your words") == text and saved_poster(tab).text == text
  expect "{printed(tab)} {queued(tab)}".trim() == text.words().list().join(" ")
}

test "in the field, the keys for Undo and Redo go back and forth past a sample" {
  (undo, redo) = each(("ctrl+z", "ctrl+shift+z"), ("meta+z", "meta+shift+z"), ("ctrl+z", "ctrl+y"))
  tab = open_still()
  paste_over(tab, "3 pies")
  tab.click("Poem")
  tab.click("Your words")
  steps: List<(Str, Str)> = [
    (undo, "3 pies"),
    (undo, Sample.lunch.text),
    (redo, "3 pies"),
    (redo, Sample.poem.text),
  ]

  for (key, text) in steps {
    tab.press(key)
    expect_words(tab, text)
    expect tab.is_focused("Your words")
  }
}

test "in the field, Ctrl+Z adds nothing to words that Undo or another tab put there" {
  tab = open_still()
  tab.store(:local, "poster", json.encode(Poster { text: "2 teas" }))
  tab.reload()
  tab.press_in("Your words", "ctrl+a")
  tab.press("backspace")
  tab.click("Undo")
  tab.press_in("Your words", "ctrl+z")
  expect_words(tab, "2 teas")

  paste_over(tab, "3 pies")
  other = open_still()
  paste_over(other, "4 soups")
  tab.press_in("Your words", "ctrl+z")
  expect_words(tab, "4 soups")
  expect_words(other, "4 soups")
}
