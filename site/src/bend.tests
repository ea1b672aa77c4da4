import random
import ./eye { distance_to, length_of }
import ./poster { Shape, Strip }
import ./strokes { arc, scribbled_poster, stroke_through }

fn straight(from: Int, to: Int) -> Stroke { stroke_through([(from, 200), (to, 200)]) }

fn pull_on(stroke: [Point], along: Int, dx: Int, dy: Int) -> Stroke {
  bent(Poster {}, stroke, F64(along), Vector { x: F64(dx), y: F64(dy) })
}

fn folds_in(stroke: [Point]) -> Int { Strip { stroke }.slices(60).count(it => it.end == :crease) }

test "a gentle pull makes no fold, and a sharp one folds" {
  for along in 0..=600 by 20 {
    for (dx, dy) in [(0, 60), (0, -90), (40, 40), (-40, 40), (60, 0), (-60, 0)] {
      expect folds_in(pull_on(straight(100, 700), along, dx, dy)) == 0
    }
  }

  expect folds_in(pull_on(straight(100, 700), 300, 0, 220)) > 0
}

test "beyond three widths, even the smoothed paper stays within a unit of where it was" {
  dipped = Strip { stroke: pull_on(straight(100, 700), 300, 0, 60) }
  for slice in dipped.slices(60) {
    middle = slice.to.at(0.0)
    if (middle.x - 400.0).abs() >= 180.0 { expect (middle.y - 200.0).abs() < 1.0 }
  }
}

test "pulling an end lengthens or shortens the strip" {
  (inset, change) = (each(0, 10, 55), each(-120, -100, -5, 5, 100, 215))
  at_end = pull_on(straight(100, 700), 600 - inset, change, 0)
  expect turns_of(at_end) == turns_of(straight(100, 700 + change))
  at_start = pull_on(straight(100, 700), inset, -change, 0)
  expect turns_of(at_start) == turns_of(straight(100 - change, 700))
}

test "a curved end backs along its own stroke" {
  curve = arc(150.0, 180).map(it => Shape.wide.point_near(it))
  pull = curve[45].vector() - curve[60].vector()
  shorter = bent(Poster {}, curve, length_of(curve), pull)
  expect shorter.last() == curve[45] and folds_in(shorter) == 0
  expect shorter.all(point => distance_to(curve, point.vector()) < 1.0)
}

test "an end that's pulled across to its strip's other leg keeps the fold between them" {
  hairpin = stroke_through([(100, 200), (180, 200), (130, 260)])
  crossed = pull_on(hairpin, 158, -25, -55)
  expect crossed.last() == Point { x: 105, y: 205 } and folds_in(crossed) == 1
}

test "an end can be pushed in by three widths, and beyond that it folds back" {
  expect turns_of(pull_on(straight(100, 700), 600, -175, 0)) == turns_of(straight(100, 525))
  expect turns_of(pull_on(straight(100, 700), 545, -170, 0)) == turns_of(straight(100, 484))
  pushed = pull_on(straight(100, 700), 600, -400, 0)
  expect turns_of(pushed)
    == stroke_through([(100, 200), (520, 200), (300, 200)]).map(it => it.vector())
}

test "a short strip stops at the least that could be drawn, and its other end stays" {
  for push in [71, 100, 124] {
    expect turns_of(pull_on(straight(100, 200), 95, -push, 0)) == turns_of(straight(100, 130))
    expect turns_of(pull_on(straight(100, 200), 5, push, 0)) == turns_of(straight(170, 200))
  }

  // Once the pointer is far enough past the other end, the strip can follow it again.
  expect turns_of(pull_on(straight(100, 200), 95, -125, 0)) == turns_of(straight(100, 70))

  // This one was drawn with narrower tape.
  expect pull_on(straight(100, 120), 19, -5, 0) == straight(100, 120)
  expect turns_of(pull_on(straight(100, 120), 19, 200, 0)) == turns_of(straight(100, 320))
}

test "a pull that leaves a stroke's shape as it was leaves its points as they were" {
  expect pull_on(straight(100, 700), 300, each(0, 30), 0) == straight(100, 700)
  expect pull_on(straight(-120, 700), 0, -50, 0) == straight(-120, 700)
}

test "a point that's repeated far from the bend is left as it is" {
  repeated = stroke_through([(100, 200), (100, 200), (700, 200)])
  expect pull_on(repeated, 300, 0, 60).starts_with(repeated[..2])
}

test "any bend takes its point along, and leaves the stroke beyond three widths" (seed: u64) {
  poster = scribbled_poster(seed)
  (stroke, width) = (poster.strokes[0], F64(poster.tape_width))
  var rng = random.new(seed)
  held = [0, stroke.size - 1, rng.below(stroke.size), rng.below(stroke.size)][rng.below(4)]
  along = length_of(stroke[..=held])
  pull = Vector { x: rng.normal(), y: rng.normal() } * [10.0, 100.0, 600.0][rng.below(3)]
  after = bent(poster, stroke, along, pull)

  // A scribble may be too short already, as a strip is once its tape has been widened.
  expect poster.is_worth_laying(after) or after == stroke
  expect after.all(point => poster.shape.point_near(point.vector()) == point)

  var before_it: Stroke = [], after_it: Stroke = []
  for i, point in stroke {
    place = length_of(stroke[..=i])
    if place < along - 3.0 * width { before_it.push(point) }
    if place > along + 3.0 * width { after_it.push(point) }
  }

  expect after.starts_with(before_it) and after.ends_with(after_it)

  // It only falls short of the pointer if getting there would leave too little to be drawn.
  target = poster.shape.point_near(stroke[held].vector() + pull)
  is_stopped = not poster.is_worth_laying(pulled(poster, stroke, along, pull))
  expect is_stopped or distance_to(after, target.vector()) < 1.0
}
