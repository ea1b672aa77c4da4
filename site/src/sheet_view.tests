// These read the finished picture, so they see the order of painting as well as the layout.
import test_tabs { css }
import ./eye { corners_in, is_within }
import ./geometry { Vector }
import ./gestures { download, draw, open_still, open_with, start_drawing }
import ./patterns { Pattern }
import ./samples { Sample }

with test_tabs

data Paper { side: Text, outline: List<Vector> }

fn between(text: Str, before: Str, after: Str) -> Str? {
  (try text.cut_text(before).1).cut_text(after).0
}

// The pieces of paper, from the bottom to the top.
fn paper_in(svg: Str) -> List<Paper> {
  svg.split_text("<path").list().filter_map(path => {
    tag = path.cut('>').0
    Paper {
      side: try between(tag, ` class="`, `"`),
      outline: corners_in(try between(tag, ` d="`, `"`)),
    }
  })
}

fn letters_in(svg: Str) -> List<Vector> {
  svg.split_text("<text").list()[1..].map(text => {
    position = between(text, "translate(", ")") else panic("a letter has no position")
    corners_in(position.replace(" ", ","))[0]
  })
}

test "in the picture of each pattern, every letter is on top of the paper's face" {
  set_time_limit(120s)
  tab = open_still()
  if each(false, true) { tab.click("Upright tickets") }
  tab.type("Your words", "")
  tab.paste("Your words", "{Sample.lunch.text}\n{Sample.poem.text}")
  for pattern in Pattern.all {
    tab.click("Draw for me")
    tab.click(pattern.label)
    svg = download(tab, "SVG, for printing or editing").text()
    (paper, letters) = (paper_in(svg), letters_in(svg))
    expect letters.size > 100
    for letter in letters {
      expect paper.last_where(piece => is_within(letter, piece.outline))?.side == "face"
    }

    // No paper is painted after the first word.
    expect paper_in(svg.cut_text(`class="word"`).0).size == paper.size
  }
}

test "a later strip is painted over an earlier one, while it's drawn and afterward" {
  tab = open_with("")
  draw(tab, [(100, 100), (200, 100)])
  start_drawing(tab, [(150, 50), (150, 150)])
  for is_finished in [false, true] {
    if is_finished { tab.pointer_up() }
    [below, above] = tab.bounding_boxes(css(".face")) else panic("expected a piece for each strip")
    expect below.width > below.height and above.height > above.width
  }
}
