import ./printing { printout_of, tape_of, tape_through }
import ./strokes { scribbled_poster, through }
import ./tape { Side, lay }

test "each slice is painted once and casts one shadow, in order" (points: [(u8, u8)]) {
  tape = lay(through(points.map(((x, y)) => (Int(x) * 3, Int(y) * 3))), 60.0)
  cut = pieces(tape, [])
  expect cut.flat_map(piece => piece.slices) == tape
  expect cut.flat_map(piece => piece.casting) == tape
  expect cut.all(piece => piece.slices.size <= 28)
}

// A piece is painted as its first slice says, so the rest have to agree with that one.
test "tucked tape is painted first, and each piece has one side and one ticket" (seed: u64) {
  poster = scribbled_poster(seed)
  tape = tape_of(poster)
  text = "two eggs\ntea\n".repeat(20)
  starts = printout_of(text, tape, sheet: poster.sheet()).tickets.map(it => it.start)
  cut = pieces(tape, starts)
  expect cut.flat_map(piece => piece.slices)
    == tape.filter(slice => slice.is_tucked) + tape.filter(slice => not slice.is_tucked)
  for piece in cut {
    side = piece.slices[0].side
    for i, slice in piece.slices {
      expect slice.side == if side is :curl(_) { Side.curl(i) } else { side }
      expect i == 0 or slice.start == :flat
      expect piece.ticket == starts.count(start => start <= piece.start + i)
    }
  }
}

test "a piece ends where a ticket starts" {
  cut = pieces(tape_through([[(0, 0), (301, 0)]]), [1, 40])
  expect cut.map(piece => (piece.start, piece.ticket))
    == [(0, 0), (1, 1), (28, 1), (40, 2), (56, 2)]
}

test "an outline goes out along one edge, under the next piece, and back along the other" {
  tape = tape_through([[(0, 100), (301, 100)]])
  expect outline(tape[1..2]) == "M9.0,70.0 14.0,70.0 17.0,70.6 17.0,129.4 14.0,130.0 9.0,130.0Z"
}
