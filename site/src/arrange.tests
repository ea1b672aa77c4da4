import ./strokes { stroke_through }

test "a moved path stops whole at each limit, and slides along it" {
  path = stroke_through([(100, 200), (700, 300)])
  expect moved(path, :wide, -600, 5) == stroke_through([(-120, 205), (480, 305)])
  expect moved(path, :wide, 9999, 9999) == stroke_through([(720, 920), (1320, 1020)])
  expect moved(path, :tall, 9999, -9999) == stroke_through([(420, -120), (1020, -20)])
}
