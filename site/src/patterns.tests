test "every pattern stays on the sheet" (pattern: Pattern, seed: u64) {
  for stroke in pattern.strokes(:wide, seed: seed) {
    expect stroke.all(point => 30 <= point.x <= 1170 and 30 <= point.y <= 870)
  }
}

test "each surprise is different" {
  expect Pattern.surprise.strokes(:wide, seed: 1) != Pattern.surprise.strokes(:wide, seed: 2)
}
