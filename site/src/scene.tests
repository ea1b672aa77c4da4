import random
import test_tabs { BoundingBox, BrowserTab, css }
import ./gestures {
  draw, open_two_strips, open_with, order, printed, queued, saved_poster, selected, start_drawing,
  strokes_of, svg_of,
}

with test_tabs

fn picture(tab: BrowserTab) -> List<BoundingBox> { tab.bounding_boxes(css(".face, .back, .word")) }

// Presses on a point of some strip's stroke, and works on whichever strip that selects.
fn work_at_random(tab: BrowserTab, edit rng: random.Rng) {
  before = strokes_of(tab)
  points = before.flatten().filter(((x, y)) => 20 < x < 1180 and 20 < y < 880)
  (x, y) = points[rng.below(points.size)]
  tool = ["Move", "Bend", "Cut"][rng.below(3)]
  to = if tool == "Cut" { (x, y) } else { (100 + rng.below(1000), 100 + rng.below(700)) }
  tab.click(tool)
  start_drawing(tab, [(x, y), to])
  expect "{printed(tab)} {queued(tab)}".trim() == order and strokes_of(tab) == before

  in_mid_drag = picture(tab)
  tab.pointer_up()
  if tool != "Cut" { expect picture(tab) == in_mid_drag }

  // The strips before and after the one that's selected are as they were.
  (after, place) = (strokes_of(tab), selected(tab))
  expect after.starts_with(before[..max(place - 1, 0)]) and after.ends_with(before[place..])
}

test "whatever is done to the strips, Undo and Redo give back each poster exactly" {
  set_time_limit(120s)
  var rng = random.new(u64(each(0..3)))
  tab = open_two_strips()
  tab.click("Draw for me")
  tab.click("Zigzag")
  var posters = [saved_poster(tab)].list()
  for step in 0..12 {
    if step % 3 < 2 {
      work_at_random(tab, edit rng)
    } else {
      button = ["Reverse", "Earlier", "Later", "Remove"][step / 3]
      if tab.is_enabled(button) { tab.click(button) }
    }

    if step % 4 == 0 and tab.is_enabled("Tuck under") {
      if posters.last() != saved_poster(tab) { posters.push(saved_poster(tab)) }
      tab.click("Tuck under")
    }

    if posters.last() != saved_poster(tab) { posters.push(saved_poster(tab)) }
  }

  expect posters.size > 6
  for poster in reverse posters[..posters.size - 1] {
    tab.press("ctrl+z")
    expect saved_poster(tab) == poster
  }

  for poster in posters[1..] {
    tab.press("ctrl+y")
    expect saved_poster(tab) == poster
  }
}

test "Upright tickets, Fit words, Replay and the shapes treat arranged tape as if drawn so" {
  set_time_limit(120s)
  var files = List<Text>()
  for is_arranged in [true, false] {
    tab = if is_arranged { open_two_strips() } else { open_with(order) }
    if is_arranged {
      tab.click("Cut")
      draw(tab, [(400, 200)])
      tab.click("Move")
      draw(tab, [(200, 200), (200, 700)])
      tab.click("Reverse")
      tab.click("Later")
    } else {
      // This tab opens on the first one's poster, so its settings are put back.
      for button in ["Upright tickets", "Wide"] { tab.click(button) }
      tab.type("Tape width", "60")
      draw(tab, [(400, 200), (700, 200)])
      draw(tab, [(400, 700), (100, 700)])
      draw(tab, [(100, 500), (700, 500)])
    }

    for button in ["Upright tickets", "Tall", "Fit words", "Replay"] { tab.click(button) }
    files.push(svg_of(tab))
    tab.close()
  }

  expect files[0] == files[1]
}
