import ./strokes { arc, is_near, through }

test "a sharp corner ends one leg and starts the next" {
  [first, second] = legs(through([(0, 0), (300, 0), (300, 300)]), 60.0) else panic("expected two")
  expect is_near(first[0], 0, 0) and is_near(first[first.size - 1], 300, 0)
  expect is_near(second[0], 300, 0)
}

test "doubling straight back is a corner at the far end" {
  [_, back] = legs(through([(0, 0), (300, 0), (100, 0)]), 60.0) else panic("expected two")
  expect is_near(back[0], 300, 0)
}

test "a slight corner or a wide loop is only a bend" {
  expect legs(through([(0, 0), (300, 0), (600, 200)]), 60.0).size == 1
  expect legs(arc(80.0, 360), 60.0).size == 1
}

test "a loop that's too tight for the tape has corners" {
  expect legs(arc(30.0, 360), 60.0).size > 2
}

test "a shaky hand is steadied" {
  shaky = through(List.filled_by(61, i => (i * 10, [0, 3, 0, -3][i % 4])))
  [leg] = legs(shaky, 60.0) else panic("expected one")
  expect leg[..100].all(point => point.y.abs() < 0.5)
}

test "a dot has no legs" {
  expect legs(through(each([], [(5, 5)], [(5, 5), (5, 5)])), 60.0).is_empty()
}
