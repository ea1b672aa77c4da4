import ./strokes { through }

fn quad(corners: [(Int, Int)]) -> Quad {
  points = through(corners)
  Quad([points[0], points[1], points[2], points[3]])
}

test "two bars overlap where they cross, though neither holds a corner of the other" {
  expect quad([(0, 4), (9, 4), (9, 5), (0, 5)]).overlaps(quad([(4, 0), (5, 0), (5, 9), (4, 9)]))
}

test "a square beside a slanted bar doesn't overlap it, though their boxes meet" {
  (bar, square) = (quad([(0, 0), (1, 0), (9, 8), (8, 8)]), quad([(6, 0), (8, 0), (8, 2), (6, 2)]))
  expect not bar.overlaps(square) and not square.overlaps(bar)
}

test "any two quads with the same middle overlap" (a: [(i8, i8); 4], b: [(i8, i8); 4]) {
  expect centered(a).overlaps(centered(b))
}

fn centered(corners: [(i8, i8)]) -> Quad {
  (across, down) = (corners.sum(c => Int(c.0)), corners.sum(c => Int(c.1)))
  quad(corners.map(((x, y)) => (Int(x) * 4 - across, Int(y) * 4 - down)))
}
