// What a reader sees of a line, on tape that runs from right to left.
import ./lettering { glyphs }
import ./poster { Poster }
import ./printout { print }
import ./strokes { through }
import ./tape { lay }
import ./words { letters_of, split }

// Lists the letters from left to right, and puts "↓" before any that's upside down.
fn seen(text: Str) -> Text {
  tape = lay(through([(1190, 300), (10, 300)]), 30.0)
  shown = print(split(letters_of(text)), tape, Poster {}.sheet(), false)
  expect shown.queue.is_empty()

  shown.printed()
    .reversed()
    .map(word => {
      placed = glyphs(word, tape).sorted_by(it => it.middle.x.to_int_clamped())
      placed.map(it => (if it.is_upside_down() { "↓" } else { "" }) + it.letter).join("")
    })
    .join(" ")
}

// An editor would reorder Hebrew that's written from left to right, so here it's spelled in codes.
const bet = "\u{5d1}"
const het = "\u{5d7}"
const mem = "\u{5dd}"

test "a number in a Hebrew word keeps its order, and brackets open inward" {
  expect seen("{bet}-25 ({het}{mem})") == "({mem}{het}) 25-{bet}"
}
