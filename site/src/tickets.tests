import ./layout { compose }
import ./quad { Bounds }
import ./strokes { through }
import ./tape { lay }
import ./words { letters_of, split }

const sheet = Bounds { left: 0, top: 0, right: 1000, bottom: 800 }

fn headings(text: Str, strokes: [List<(Int, Int)>]) -> List<Text> {
  tape = strokes.flat_map(corners => lay(through(corners), 60.0))
  tickets_of(compose(split(letters_of(text)), tape, sheet)).map(ticket => ticket.heading())
}

test "a heading stops short of the next ticket" {
  expect headings("a\ntwo teas\npie", [[(100, 100), (900, 100)]])
    == ["", "TABLE 15 * RUSH * 12:06", "TABLE 3 * TO GO * 12:09"]
}

test "a heading stops short of paper that's covered" {
  expect headings("pie", [[(100, 100), (900, 100)], [(300, 10), (300, 300)]])
    == ["TABLE 8 * DINE IN"]
}

// The words take the band from y = 88 to 112.
test "the heading runs above the words, and the barcode below them" {
  tape = lay(through([(100, 100), (900, 100)]), 60.0)
  ticket = tickets_of(compose(split(letters_of("pie")), tape, sheet))[0]
  expect ticket.heading_glyphs(tape)[0].transform() == "translate(167.5 80.8) rotate(0.0)"
  expect ticket.barcode(tape).starts_with("M165.0,116.8 167.0,116.8 167.0,123.1 165.0,123.1Z")
}
