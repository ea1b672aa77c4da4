import test_tabs
import ./gestures { draw, open_two_strips, open_with, order, svg_of }

with test_tabs

test "Upright tickets, Fit words, Replay and the shapes treat arranged tape as if drawn so" {
  set_time_limit(120s)
  var files = List<Text>()
  for is_arranged in [true, false] {
    tab = if is_arranged { open_two_strips() } else { open_with(order) }
    if is_arranged {
      tab.click("Cut")
      draw(tab, [(400, 200)])
      tab.click("Move")
      draw(tab, [(200, 200), (200, 700)])
      tab.click("Reverse")
      tab.click("Later")
    } else {
      // This tab opens on the first one's poster, so its settings are put back.
      for button in ["Upright tickets", "Wide"] { tab.click(button) }
      tab.type("Tape width", "60")
      draw(tab, [(400, 200), (700, 200)])
      draw(tab, [(400, 700), (100, 700)])
      draw(tab, [(100, 500), (700, 500)])
    }

    for button in ["Upright tickets", "Tall", "Fit words", "Replay"] { tab.click(button) }
    files.push(svg_of(tab))
    tab.close()
  }

  expect files[0] == files[1]
}
