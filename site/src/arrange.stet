// The rules for changing one strip among the others.
import ./poster { Point, Poster, Shape, Strip, Stroke, bleed }
import ./ruler { Ruler }

// Puts any number of pieces in a strip's place, tucked if it was. Every change to a strip's stroke
// goes through this.
pub fn replaced(strips: [Strip], place: Int, pieces: [Stroke]) -> List<Strip> {
  require 0 <= place < strips.size
  claim result.size == strips.size - 1 + pieces.size
  claim every i, piece in pieces {
    result[place + i].stroke == piece and result[place + i].is_tucked == strips[place].is_tucked
  }

  // No other strip changes, and nor does their order.
  claim every i in 0..place { result[i] == strips[i] }
  claim every i in place + 1..strips.size { result[i - 1 + pieces.size] == strips[i] }

  is_tucked = strips[place].is_tucked
  strips[..place] + pieces.map(stroke => Strip { stroke, is_tucked }) + strips[place + 1..]
}

pub fn swapped(strips: [Strip], place: Int, other: Int) -> List<Strip> {
  require 0 <= place < strips.size and 0 <= other < strips.size
  claim result.size == strips.size
  claim result[place] == strips[other] and result[other] == strips[place]
  claim every i, strip in strips { i == place or i == other or result[i] == strip }

  var order: List<Strip> = strips
  order.swap(place, other)
  order
}

// Whether a stroke could be drawn through this coordinate, on a sheet that has a side of this size.
spec fn is_drawable(at: Int, side: Int) -> Bool { -120 <= at <= side + 120 }

// Moves a stroke by (dx, dy), or as much of each as a drawn stroke could go.
pub fn moved(stroke: [Point], shape: Shape, dx: Int, dy: Int) -> Stroke {
  // Every point moves alike, so the stroke is never squashed.
  claim result.size == stroke.size
  claim every i, point in stroke {
    result[i].x - point.x == result[0].x - stroke[0].x
      and result[i].y - point.y == result[0].y - stroke[0].y
  }

  // It goes no further off the sheet than a stroke can be drawn.
  claim every i, point in stroke {
    if is_drawable(point.x, shape.width) { is_drawable(result[i].x, shape.width) }
  }

  claim every i, point in stroke {
    if is_drawable(point.y, shape.height) { is_drawable(result[i].y, shape.height) }
  }

  // It goes the way that it's asked to, and only falls short if one more unit would be too far.
  claim every i, point in stroke {
    min(dx, 0) <= result[i].x - point.x <= max(dx, 0)
      and min(dy, 0) <= result[i].y - point.y <= max(dy, 0)
  }

  claim stroke.is_empty() or result[0].x == stroke[0].x + dx or any it in result {
    not is_drawable(it.x + if dx < 0 { -1 } else { 1 }, shape.width)
  }

  claim stroke.is_empty() or result[0].y == stroke[0].y + dy or any it in result {
    not is_drawable(it.y + if dy < 0 { -1 } else { 1 }, shape.height)
  }

  across = shift_within(stroke.map(point => Int(point.x)), shape.width, dx)
  down = shift_within(stroke.map(point => Int(point.y)), shape.height, dy)
  stroke.map(point => Point { x: point.x + across, y: point.y + down })
}

fn shift_within(coordinates: [Int], side: Int, wanted: Int) -> Int {
  lowest = coordinates.min() else return 0
  highest = coordinates.max() else return 0
  wanted.clamp(min(-bleed - lowest, 0), max(side + bleed - highest, 0))
}

// Tears a stroke in two, this far along it. Returns none if a piece would be too short to be drawn.
pub fn torn(poster: Poster, stroke: [Point], along: F64) -> (Stroke, Stroke)? {
  // The pieces meet at the tear, and have the stroke's own points, once each and in order.
  claim if result is some((first, second)) {
    first.size >= 1
      and second.size >= 1
      and first[first.size - 1] == second[0]
      and first[..first.size - 1] + second[1..] == stroke
  }

  claim if result is some((first, second)) {
    poster.is_worth_laying(first) and poster.is_worth_laying(second)
  }

  ruler = Ruler(stroke)
  next = ruler.next_point(along)
  tear = poster.shape.point_near(ruler.at(along))
  (first, second) = (stroke[..next] + [tear], [tear] + stroke[next..])
  if poster.is_worth_laying(first) and poster.is_worth_laying(second) {
    (first, second)
  } else {
    none
  }
}
