import ./poster { Poster }
import ./printing { tape_of }
import ./strokes { arc, stroke_through, through }
import ./tape

const sheet = Bounds { left: 0, top: 0, right: 1000, bottom: 800 }

// The stretches of the line y = 100 that have room, each as its first and last x.
fn stretches(strokes: [List<(Int, Int)>], tucked: [Int] = []) -> List<(Int, Int)> {
  poster = Poster { strokes: strokes.map(it => stroke_through(it)), tucked: Set.of(tucked) }
  slices = tape_of(poster)
  room = find(slices, sheet)
  var found = List<(Int, Int)>()
  for at, slice in slices {
    (from, to) = (slice.from.at(0.0), slice.to.at(0.0))
    if not room[at] or not from.y.is_near(100.0, 0.01) or not to.y.is_near(100.0, 0.01) { continue }
    if not room[at - 1] { found.push((from.x.round().to_int_clamped(), 0)) }
    found[found.size - 1].1 = to.x.round().to_int_clamped()
  }

  found
}

// Slices are 5 long, and start 9 from the torn end.
test "a straight tape has room from one torn end to the other" {
  expect stretches([[(100, 100), (601, 100)]]) == [(109, 589)]
}

test "tape that crosses on top takes room away, and tape underneath doesn't" {
  across: List<(Int, Int)> = [(100, 100), (601, 100)]
  down: List<(Int, Int)> = [(300, 10), (300, 300)]
  expect stretches([across, down]) == [(109, 269), (334, 589)]
  expect stretches([down, across]) == [(109, 589)]
}

test "tucked tape is under any that isn't, and otherwise the later is on top" {
  across: List<(Int, Int)> = [(100, 100), (601, 100)]
  down: List<(Int, Int)> = [(300, 10), (300, 300)]
  expect stretches([across, down], tucked: [1]) == [(109, 589)]
  expect stretches([down, across], tucked: [0]) == [(109, 589)]
  expect stretches([down, across], tucked: [0, 1]) == [(109, 589)]
  expect stretches([down, across], tucked: [1]) == [(109, 269), (334, 589)]
  expect stretches([across, down], tucked: [0]) == [(109, 269), (334, 589)]
  expect stretches([across, down], tucked: [0, 1]) == [(109, 269), (334, 589)]
}

test "a tucked strip's own folds and loops cover what they did" {
  stroke: List<(Int, Int)> = each(
    [(100, 100), (600, 100), (399, 100)],
    [(100, 100), (600, 100), (600, 300), (300, 300), (300, 10)],
  )
  expect stretches([stroke], tucked: [0]) == stretches([stroke])
}

// The ink reaches 25.2 to either side of the middle, and the other tape reaches 30.
test "tape that lies alongside may cover the margin, but not the edge of the ink" {
  across: List<(Int, Int)> = [(100, 100), (601, 100)]
  side = each(-1, 1)
  expect stretches([across, [(50, 100 + side * 56), (700, 100 + side * 56)]]) == [(109, 589)]
  expect stretches([across, [(50, 100 + side * 55), (700, 100 + side * 55)]]) == []
}

test "the margin may hang over any edge of the sheet, but the ink may not" {
  for (inset, has_room) in [(26, true), (25, false)] {
    stroke = each(
      [(100, inset), (400, inset)],
      [(100, 800 - inset), (400, 800 - inset)],
      [(inset, 100), (inset, 400)],
      [(1000 - inset, 100), (1000 - inset, 400)],
    )
    expect find(tape.lay(through(stroke), 60.0), sheet).has(true) == has_room
  }
}

test "there's no room under a fold's flap" {
  expect stretches([[(100, 100), (600, 100), (399, 100)]]) == [(109, 399)]
}

test "there's no room off the sheet" {
  expect stretches([[(-100, 100), (1100, 100)]]) == [(4, 999)]
}

test "a bend doesn't cover itself" {
  room = find(tape.lay(arc(50.0, 270), 60.0), sheet)
  expect room.count(has_room => not has_room) == 2
}
