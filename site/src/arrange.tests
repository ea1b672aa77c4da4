import random
import ./bend { bent }
import ./eye { distance_to, length_of, top_at }
import ./geometry { Vector }
import ./lettering { glyphs }
import ./poster
import ./printing { printout_of, tape_of, words_of }
import ./strokes { scribbled_poster, stroke_through }

test "a moved stroke stops whole at each limit, and slides along it" {
  stroke = stroke_through([(100, 200), (700, 300)])
  expect moved(stroke, :wide, -600, 5) == stroke_through([(-120, 205), (480, 305)])
  expect moved(stroke, :wide, 9999, 9999) == stroke_through([(720, 920), (1320, 1020)])
  expect moved(stroke, :tall, 9999, -9999) == stroke_through([(420, -120), (1020, -20)])
}

test "a cut leaves each piece at least half a tape's width" {
  stroke = stroke_through([(100, 200), (300, 200), (300, 500)])
  expect torn(Poster {}, stroke, 29.0) is none and torn(Poster {}, stroke, 471.0) is none
  expect torn(Poster {}, stroke, 30.0)?.0 == stroke_through([(100, 200), (130, 200)])
  expect torn(Poster {}, stroke, 470.0)?.1 == stroke_through([(300, 470), (300, 500)])
  expect torn(Poster { tape_width: 96 }, stroke, 47.0) is none
}

test "a cut at the middle of any slice tears the stroke right there" (seed: u64) {
  set_time_limit(120s)
  poster = scribbled_poster(seed)
  stroke = poster.strokes[0]
  for i, slice in poster.strips()[0].slices(poster.tape_width) {
    if i % 9 != 0 { continue }
    middle = slice.from.at(0.0).toward(slice.to.at(0.0), 0.5)
    along = Ruler(stroke).nearest(middle, slice.span.0, slice.span.1)
    (first, second) = torn(poster, stroke, along) else continue

    // Smoothing takes the tape inside a bend, by at most a third of its width at a hairpin.
    expect (Ruler(stroke).at(slice.span.0) - slice.from.at(0.0)).length()
      < F64(poster.tape_width) / 3.0

    // A long slice cuts across a curve, so the tear is the nearest place on its part of the stroke,
    // rounded to whole units.
    for step in 0..=20 {
      other = Ruler(stroke).at(slice.span.0 + (slice.span.1 - slice.span.0) * F64(step) / 20.0)
      expect (second[0].vector() - middle).length() < (other - middle).length() + 0.71
    }

    expect distance_to(stroke, second[0].vector()) < 0.71
    expect length_of(first).is_near(along, 1.5)
  }
}

test "each strip keeps its own tuck as others come and go around it" {
  stroke = stroke_through([(100, 200), (700, 300)])
  poster = Poster { strokes: [stroke, stroke, stroke], tucked: Set.of([1]) }
  strips = poster.strips()
  changes = [
    replaced(strips, 0, []),
    replaced(strips, 1, []),
    replaced(strips, 0, [stroke, stroke]),
    replaced(strips, 1, [stroke, stroke]),
    swapped(strips, 1, 2),
  ]
  expect changes.map(it => poster.with_strips(it).tucked.keys()) == [[0], [], [2], [1, 2], [2]]
}

fn rearranged(poster: Poster, edit rng: random.Rng) -> Poster {
  place = rng.below(poster.strokes.size)
  stroke = poster.strokes[place]
  along = length_of(stroke) * rng.float()
  (dx, dy) = (rng.below(801) - 400, rng.below(801) - 400)
  pieces: List<Stroke> = match rng.below(4) {
    0 => [moved(stroke, poster.shape, dx, dy)]
    1 => [bent(poster, stroke, along, Vector { x: F64(dx), y: F64(dy) })]
    2 => if torn(poster, stroke, along) is some((a, b)) { [a, b] } else { [stroke] }
    else => [stroke.reversed()]
  }

  strips = replaced(poster.strips(), place, pieces)
  poster.with_strips(swapped(strips, place, rng.below(strips.size)))
}

test "however the strips are arranged, each letter is in plain view or queued, in order" (
  seed: u64,
) {
  set_time_limit(120s)
  var poster = scribbled_poster(seed), rng = random.new(seed)
  for _ in 0..8 { poster = rearranged(poster, edit rng) }

  text = "two eggs on rye\ntea\n".repeat(12)
  tape = tape_of(poster)
  printout = printout_of(text, tape, is_upright: rng.chance(0.5), sheet: poster.sheet())
  expect printout.printed().map(it => it.word) + printout.queue == words_of(text)
  for word in printout.printed() {
    for glyph in glyphs(word, tape) {
      at = glyph.middle
      top = top_at(at, tape) else -1
      expect word.start <= top < word.end and tape[top].side == :face
      expect 0.0 < at.x < F64(poster.shape.width) and 0.0 < at.y < F64(poster.shape.height)
    }
  }
}
