test "every pattern stays on the sheet" (pattern: Pattern, seed: u64) {
  for stroke in pattern.strokes(Poster {}, seed: seed) {
    expect stroke.all(point => 30 <= point.x <= 1170 and 30 <= point.y <= 870)
  }
}

test "each surprise is different" {
  expect Pattern.surprise.strokes(Poster {}, seed: 1)
    != Pattern.surprise.strokes(Poster {}, seed: 2)
}
