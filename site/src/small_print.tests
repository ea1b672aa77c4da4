import ./layout { compose }
import ./letters { letters_of }
import ./poster { Poster }
import ./quad { Bounds }
import ./strokes { through }
import ./tape { lay }
import ./tickets { tickets_of }
import ./words { split }

const sheet = Bounds { left: 0, top: 0, right: 1000, bottom: 800 }

fn headings(text: Str, strokes: [List<(Int, Int)>]) -> List<Text> {
  tape = strokes.flat_map(corners => lay(through(corners), 60.0))
  tickets_of(compose(split(letters_of(text)), tape, sheet)).map(ticket => heading(ticket))
}

test "a heading stops short of the next ticket" {
  expect headings("a\ntwo teas\npie", [[(100, 100), (900, 100)]])
    == ["", "TABLE 15 * RUSH * 12:06", "TABLE 3 * TO GO * 12:09"]
}

test "each heading has its own table and time, and the remarks go round after five tickets" {
  tape = lay(through([(50, 100), (1150, 100)]), 60.0)
  layout = compose(split(letters_of("noodles\n".repeat(6))), tape, Poster {}.sheet())
  expect tickets_of(layout)[3..].map(ticket => heading(ticket))
    == ["TABLE 10 * ON THE FLY", "TABLE 17 * ALL DAY", "TABLE 5 * DINE IN * 12:18"]
}

test "a heading stops short of paper that's covered" {
  expect headings("pie", [[(100, 100), (900, 100)], [(300, 10), (300, 300)]])
    == ["TABLE 8 * DINE IN"]
}

// The words take the band from y = 88 to 112.
test "the heading runs above the words, and the barcode below them" {
  tape = lay(through([(100, 100), (900, 100)]), 60.0)
  ticket = tickets_of(compose(split(letters_of("pie")), tape, sheet))[0]
  expect heading_glyphs(ticket, tape)[0].transform() == "translate(167.5 80.8) rotate(0.0)"
  expect barcode(ticket, tape).starts_with("M165.0,116.8 167.0,116.8 167.0,123.1 165.0,123.1Z")
}
