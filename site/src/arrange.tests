import ./eye { distance_to, length_of }
import ./poster { strip_along }
import ./strokes { scribbled_poster, stroke_through }

test "a moved path stops whole at each limit, and slides along it" {
  path = stroke_through([(100, 200), (700, 300)])
  expect moved(path, :wide, -600, 5) == stroke_through([(-120, 205), (480, 305)])
  expect moved(path, :wide, 9999, 9999) == stroke_through([(720, 920), (1320, 1020)])
  expect moved(path, :tall, 9999, -9999) == stroke_through([(420, -120), (1020, -20)])
}

test "a cut leaves each piece at least half a tape's width" {
  path = stroke_through([(100, 200), (300, 200), (300, 500)])
  expect torn(Poster {}, path, 29.0) is none and torn(Poster {}, path, 471.0) is none
  expect torn(Poster {}, path, 30.0)?.0 == stroke_through([(100, 200), (130, 200)])
  expect torn(Poster {}, path, 470.0)?.1 == stroke_through([(300, 470), (300, 500)])
  expect torn(Poster { tape_width: 96 }, path, 47.0) is none
}

test "a cut at the middle of any slice tears the path right there" (seed: u64) {
  poster = scribbled_poster(seed)
  stroke = poster.strokes[0]
  for i, slice in strip_along(stroke, poster.tape_width) {
    if i % 9 != 0 { continue }
    middle = slice.from.at(0.0).toward(slice.to.at(0.0), 0.5)
    along = Path(stroke).nearest(middle, slice.span.0, slice.span.1)
    (first, second) = torn(poster, stroke, along) else continue

    // Smoothing takes the tape a little inside a bend, and a tear is rounded to whole units.
    expect (second[0].vector() - middle).length() < F64(poster.tape_width) / 4.0 + 1.0
    expect distance_to(stroke, second[0].vector()) < 0.71
    expect length_of(first).is_near(along, 1.5)
  }
}
