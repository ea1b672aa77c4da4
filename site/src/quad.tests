import random
import ./strokes { through }

fn quad(corners: [(Int, Int)]) -> Quad {
  points = through(corners)
  Quad([points[0], points[1], points[2], points[3]])
}

test "two bars overlap where they cross, though neither holds a corner of the other" {
  expect quad([(0, 4), (9, 4), (9, 5), (0, 5)]).overlaps(quad([(4, 0), (5, 0), (5, 9), (4, 9)]))
}

test "a square beside a slanted bar doesn't overlap it, though their boxes meet" {
  (bar, square) = (quad([(0, 0), (1, 0), (9, 8), (8, 8)]), quad([(6, 0), (8, 0), (8, 2), (6, 2)]))
  expect not bar.overlaps(square) and not square.overlaps(bar)
}

test "any two quads with the same middle overlap" (a: [(i8, i8); 4], b: [(i8, i8); 4]) {
  expect centered(a).overlaps(centered(b))
}

fn centered(corners: [(i8, i8)]) -> Quad {
  (across, down) = (corners.sum(c => Int(c.0)), corners.sum(c => Int(c.1)))
  quad(corners.map(((x, y)) => (Int(x) * 4 - across, Int(y) * 4 - down)))
}

// The rest is a model in whole numbers, by another method. Two shapes meet if their outlines do, or
// if one is inside the other.
type Corner = (Int, Int)

// This is positive on one side of the line from a to b, negative on the other, and 0 on it.
fn side_of(point: Corner, a: Corner, b: Corner) -> Int {
  (b.0 - a.0) * (point.1 - a.1) - (b.1 - a.1) * (point.0 - a.0)
}

fn sides(shape: [Corner]) -> List<(Corner, Corner)> {
  List.filled_by(4, i => (shape[i], shape[(i + 1) % 4]))
}

fn covers(shape: [Corner], point: Corner) -> Bool {
  var crossings = 0
  for (a, b) in sides(shape) {
    side = side_of(point, a, b)
    if side == 0 and min(a, b) <= point <= max(a, b) { return true }
    if (a.1 > point.1) != (b.1 > point.1) and (side > 0) == (b.1 > a.1) { crossings += 1 }
  }

  crossings % 2 == 1
}

fn meet(first: [Corner], second: [Corner]) -> Bool {
  first.any(it => covers(second, it))
    or second.any(it => covers(first, it))
    or sides(first).any(((a, b)) => sides(second).any(((c, d)) => {
      side_of(a, c, d) * side_of(b, c, d) < 0 and side_of(c, a, b) * side_of(d, a, b) < 0
    }))
}

fn is_convex(shape: [Corner]) -> Bool {
  turns = List.filled_by(4, i => side_of(shape[(i + 2) % 4], shape[i], shape[(i + 1) % 4]))
  turns.all(turn => turn > 0) or turns.all(turn => turn < 0)
}

fn scattered(edit rng: random.Rng) -> List<Corner> {
  (left, top) = (rng.below(7) - 6, rng.below(7) - 6)
  List.filled_by(4, _ => (left + rng.below(7), top + rng.below(7)))
}

// The grid is small, so that many pairs only just touch, or only just miss.
test "quads that meet always overlap, and convex ones that don't never do" (seed: u64) {
  var rng = random.new(seed)
  for _ in 0..500 {
    (a, b) = (scattered(edit rng), scattered(edit rng))
    if meet(a, b) {
      expect quad(a).overlaps(quad(b))
    } else if is_convex(a) and is_convex(b) {
      expect not quad(a).overlaps(quad(b))
    }
  }
}

test "a quad's box is the smallest in whole units that holds it" {
  corners = [
    Vector { x: -1.5, y: 2.0 },
    Vector { x: 3.2, y: 0.9 },
    Vector { x: 3.4, y: 6.1 },
    Vector { x: 0.0, y: 5.0 },
  ]
  expect Quad(corners).bounds == Bounds { left: -2, top: 0, right: 4, bottom: 7 }
}
