// These read the finished picture, so they see the order of painting as well as the layout.
import test_tabs { css }
import ./eye { is_within, letter_positions_in, paper_in }
import ./gestures { draw, open_still, open_with, start_drawing, svg_of }
import ./patterns { Pattern }
import ./samples { Sample }

with test_tabs

test "in the picture of each pattern, every letter is on top of the paper's face" {
  set_time_limit(120s)
  tab = open_still()
  if each(false, true) { tab.click("Upright tickets") }
  tab.type("Your words", "")
  tab.paste("Your words", "{Sample.lunch.text}\n{Sample.poem.text}")
  for pattern in Pattern.all {
    tab.click("Draw for me")
    tab.click(pattern.label)
    svg = svg_of(tab)
    (paper, letters) = (paper_in(svg), letter_positions_in(svg))
    expect letters.size > 100
    for letter in letters {
      expect paper.last_where(piece => is_within(letter, piece.outline))?.side == "face"
    }

    // No paper is painted after the first word.
    expect paper_in(svg.cut_text(`class="word"`).0).size == paper.size
  }
}

test "a later strip is painted over an earlier one, while it's drawn and afterward" {
  tab = open_with("")
  draw(tab, [(100, 100), (200, 100)])
  start_drawing(tab, [(150, 50), (150, 150)])
  for is_finished in [false, true] {
    if is_finished { tab.pointer_up() }
    [below, above] = tab.bounding_boxes(css(".face")) else panic("expected a piece for each strip")
    expect below.width > below.height and above.height > above.width
  }
}
