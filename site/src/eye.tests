// Helpers that look at a poster as an eye would, without the overlap test that the layout uses.
import ./geometry { Vector }
import ./poster { Point }
import ./tape { Slice }

// A ray from a point inside a shape crosses its outline an odd number of times.
pub fn is_within(point: Vector, corners: [Vector]) -> Bool {
  var crossings = 0
  for i, a in corners {
    b = corners[(i + 1) % corners.size]
    if (a.y > point.y) == (b.y > point.y) { continue }
    if point.x < a.x + (point.y - a.y) / (b.y - a.y) * (b.x - a.x) { crossings += 1 }
  }

  crossings % 2 == 1
}

fn is_inside(point: Vector, slice: Slice) -> Bool {
  is_within(point, [slice.from.left, slice.to.left, slice.to.right, slice.from.right])
}

// The slice that's seen at a point. Tucked tape only shows where there's no other.
pub fn top_at(point: Vector, tape: [Slice]) -> Int? {
  there = List.filled_by(tape.size, at => at).filter(at => is_inside(point, tape[at]))
  there.last_where(at => not tape[at].is_tucked) else there.last()
}

pub fn corners_in(path: Str) -> List<Vector> {
  path.replace("M", "").replace("Z", " ").words().list().filter_map(corner => {
    (x, y) = corner.cut(',')
    Vector { x: try x.to_float(), y: try y?.to_float() }
  })
}

// Whether a point is in any of a path's closed shapes.
pub fn is_filled(point: Vector, path: Str) -> Bool {
  path.split('Z').list().any(shape => is_within(point, corners_in(shape)))
}

pub fn length_of(stroke: [Point]) -> F64 {
  var length = 0.0
  for i in 1..stroke.size {
    length += (stroke[i].vector() - stroke[i - 1].vector()).length()
  }

  length
}

pub fn distance_to(stroke: [Point], point: Vector) -> F64 {
  var least = F64.infinity()
  for i in 1..stroke.size {
    (a, b) = (stroke[i - 1].vector(), stroke[i].vector())
    share = (point - a).along(b - a) / max((b - a).along(b - a), 1.0)
    least = min(least, (a.toward(b, share.clamp(0.0, 1.0)) - point).length())
  }

  least
}

pub data Paper { side: Text, outline: List<Vector> }

fn between(text: Str, before: Str, after: Str) -> Str? {
  (try text.cut_text(before).1).cut_text(after).0
}

// The pieces of paper in a downloaded SVG, from the bottom to the top.
pub fn paper_in(svg: Str) -> List<Paper> {
  svg.split_text("<path").list().filter_map(path => {
    tag = path.cut('>').0
    Paper {
      side: try between(tag, ` class="`, `"`),
      outline: corners_in(try between(tag, ` d="`, `"`)),
    }
  })
}

// Where the letters are in a downloaded SVG.
pub fn letter_positions_in(svg: Str) -> List<Vector> {
  svg.split_text("<text").list()[1..].map(text => {
    position = between(text, "translate(", ")") else panic("a letter has no position")
    corners_in(position.replace(" ", ","))[0]
  })
}
