import test_tabs { css }
import ./gestures {
  draw, first_letter, open_still, open_with, paste_over, printed, queued, start_drawing,
  svg_file_of,
}
import ./patterns { Pattern }
import ./samples { Sample }

with test_tabs

// The tape's first whole slice is at x = 109. A stub is 55 long, and a letter or a space is 15.
test "a word moves along as soon as it's covered, and the one before it stays" {
  tab = open_with("two eggs on rye with butter")
  draw(tab, [(100, 100), (601, 100)])
  expect first_letter(tab, 1) == "translate(171.5 100.0) rotate(0.0)"
  expect first_letter(tab, 2) == "translate(231.5 100.0) rotate(0.0)"

  start_drawing(tab, [(300, 60), (300, 145)])
  expect first_letter(tab, 1) == "translate(171.5 100.0) rotate(0.0)"
  expect first_letter(tab, 2) == "translate(341.5 100.0) rotate(0.0)"
  expect (printed(tab), queued(tab)) == ("two eggs on rye with", "butter")
}

test "a word that would cross a fold skips the blank back, and is printed whole after it" {
  tab = open_with("one cheeseburger")
  draw(tab, [(100, 100), (400, 100), (400, 300), (800, 300)])
  expect printed(tab) == "one cheeseburger"
  expect first_letter(tab, 2) == "translate(446.5 300.0) rotate(0.0)"
}

test "letters turn with the tape" {
  tab = open_with("soup")
  draw(tab, [(100, 100), (100, 400)])
  expect first_letter(tab, 1) == "translate(100.0 171.5) rotate(90.0)"
}

test "each line is a numbered ticket, on paper of its own color" {
  tab = open_with("two teas\n\npie\nan extraordinarily long order")
  draw(tab, [(100, 100), (440, 100)])
  expect tab.texts(css(".stub")) == ["01", "02"]
  expect tab.count(css(".face[fill='#ffeb99']")) > 0
  expect queued(tab) == "an extraordinarily long order"
}

test "the first poster in README.md comes out as it says" {
  tab = open_still()
  tab.click("Clear tape")
  paste_over(tab, "Two eggs\nHot tea")
  expect tab.texts(css("#tally")) == ["0 of 4 words printed"]
  draw(tab, [(100, 450), (1100, 450)])
  expect tab.texts(css(".stub")) == ["01", "02"] and printed(tab) == "Two eggs Hot tea"
  expect tab.texts(css("#tally")) == ["4 of 4 words printed"]
  expect svg_file_of(tab).name == "order-ticket.svg"
}

test "the page opens on a finished poster" {
  tab = open_still()
  expect printed(tab) == Sample.lunch.text.replace("\n", " ") and queued(tab) == ""
}

test "whatever is drawn, the poster and then the queue read as the whole text" {
  set_time_limit(120s)
  text = [Sample.rant.text, Sample.poem.text].join("\n").replace("\n", " ").repeat(2)
  tab = open_with(text)
  for pattern in Pattern.all {
    tab.click("Draw for me")
    tab.click(pattern.label)
    expect printed(tab).size > 100
    expect "{printed(tab)} {queued(tab)}" == text
  }
}

test "a phone opens on a tall poster that fits its screen" {
  tab = open_still()
  tab.resize(360, 740)
  tab.reload()
  expect tab.attribute(css("#poster"), "viewBox") == "0 0 900 1200" and queued(tab) == ""
  expect tab.bounding_box(css("#poster")).width > 300.0

  tab.paste("Your words", "o".repeat(300))
  expect queued(tab).contains("o".repeat(300)) and not tab.overflows_horizontally(css("html"))
}

test "random use breaks nothing" {
  set_time_limit(120s)
  open_still().run_random_steps(40)
}

test "soft hyphens and direction marks leave no hole in a word, and make no empty ticket" {
  tab = open_with("Do\u{ad}nau\n\u{200e}\n\u{200e}tea")
  draw(tab, [(100, 100), (900, 100)])
  expect tab.texts(css(".stub")) == ["01", "02"]
  expect tab.texts(css(".word text")) == ["D", "o", "n", "a", "u", "t", "e", "a"]
}
