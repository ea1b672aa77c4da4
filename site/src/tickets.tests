import ./layout { compose }
import ./quad { Bounds }
import ./strokes { through }
import ./tape { lay }
import ./words { letters_of, split }

fn headings(text: Str, strokes: [List<(Int, Int)>]) -> List<Text> {
  tape = strokes.flat_map(corners => lay(through(corners), 60.0))
  sheet = Bounds { left: 0, top: 0, right: 1000, bottom: 800 }
  tickets_of(compose(split(letters_of(text)), tape, sheet)).map(ticket => ticket.heading())
}

test "a heading stops short of the next ticket" {
  expect headings("a\ntwo teas\npie", [[(100, 100), (900, 100)]])
    == ["", "TABLE 15 * RUSH * 12:06", "TABLE 3 * TO GO * 12:09"]
}

test "a heading stops short of paper that's covered" {
  expect headings("pie", [[(100, 100), (900, 100)], [(300, 10), (300, 300)]])
    == ["TABLE 8 * DINE IN"]
}
