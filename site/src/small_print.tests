import ./printing { printout_of, tape_through }

fn headings(text: Str, strokes: [List<(Int, Int)>]) -> List<Text> {
  printout_of(text, tape_through(strokes)).tickets.map(ticket => heading(ticket))
}

test "a heading stops short of the next ticket" {
  expect headings("a\ntwo teas\npie", [[(100, 100), (900, 100)]])
    == ["", "TABLE 15 * RUSH * 12:06", "TABLE 3 * TO GO * 12:09"]
}

test "each heading has its own table and time, and the remarks go round after five tickets" {
  expect headings("noodles\n".repeat(6), [[(50, 100), (1150, 100)]])[3..]
    == ["TABLE 10 * ON THE FLY", "TABLE 17 * ALL DAY", "TABLE 5 * DINE IN * 12:18"]
}

test "a heading stops short of paper that's covered" {
  expect headings("pie", [[(100, 100), (900, 100)], [(300, 10), (300, 300)]])
    == ["TABLE 8 * DINE IN"]
}

// The words take the band from y = 88 to 112.
test "the heading runs above the words, and the barcode below them" {
  tape = tape_through([[(100, 100), (900, 100)]])
  ticket = printout_of("pie", tape).tickets[0]
  expect heading_glyphs(ticket, tape)[0].transform() == "translate(167.5 80.8) rotate(0.0)"
  expect barcode(ticket, tape).starts_with("M165.0,116.8 167.0,116.8 167.0,123.1 165.0,123.1Z")
}
