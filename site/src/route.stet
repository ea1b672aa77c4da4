// Turns a hand's wobbly stroke into smooth legs that meet at its sharp corners.
import ./geometry { Vector }

// The route is measured in steps, so that a wider tape folds at a wider corner.
pub const steps_per_width = 12

// A corner is a turn of about 55° or more, judged over this many steps on either side.
const corner_reach = 7
const corner_cosine = 0.57

const smoothing_reach = 12

// Returns no legs if the stroke is too short to have a direction.
pub fn legs(stroke: [Vector], width: F64) -> List<List<Vector>> {
  points = evenly_spaced(stroke, width / F64(steps_per_width))
  if points.size < 2 { return [] }

  var found = List<List<Vector>>(), from = 0
  for to in corners(points) + [points.size - 1] {
    found.push(smoothed(points[from..=to]))
    from = to
  }

  found
}

fn evenly_spaced(stroke: [Vector], step: F64) -> List<Vector> {
  var points = List<Vector>(), next = 0.0
  for i in 1..stroke.size {
    length = (stroke[i] - stroke[i - 1]).length()
    while next < length {
      points.push(stroke[i - 1].toward(stroke[i], next / length))
      next += step
    }

    next -= length
  }

  points
}

// This looks only a little way ahead, so drawing more never moves a corner that's been passed.
fn corners(points: [Vector]) -> List<Int> {
  var found = List<Int>(), at = corner_reach
  end = points.size - corner_reach
  while at < end {
    if not is_sharp(points, at) {
      at += 1
      continue
    }

    var tip = at
    for next in at..min(at + corner_reach, end) {
      if spread(points, next) < spread(points, tip) { tip = next }
    }

    found.push(tip)
    at = tip + corner_reach + 1
  }

  found
}

fn is_sharp(points: [Vector], at: Int) -> Bool {
  arriving = (points[at] - points[at - corner_reach]).unit()
  leaving = (points[at + corner_reach] - points[at]).unit()
  arriving.along(leaving) < corner_cosine
}

// The two arms of a corner are closest together at its tip.
fn spread(points: [Vector], at: Int) -> F64 {
  (points[at + corner_reach] - points[at - corner_reach]).length()
}

// Averages each point with its neighbors, of which the nearest count most.
fn smoothed(points: [Vector]) -> List<Vector> {
  reach = min(smoothing_reach, points.size)
  List.filled_by(points.size, at => {
    var total = Vector {}
    for offset in 1 - reach..reach {
      total += mirrored(points, at + offset) * F64(reach - offset.abs())
    }

    total / F64(reach * reach)
  })
}

// Continuing a leg by its mirror image keeps the smoothing from moving its ends.
fn mirrored(points: [Vector], at: Int) -> Vector {
  last = points.size - 1
  if at < 0 { return points[0] * 2.0 - points[-at] }
  if at > last { return points[last] * 2.0 - points[2 * last - at] }
  points[at]
}
