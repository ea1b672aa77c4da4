import random
import ./bend { bent }
import ./eye { distance_to, length_of, top_at }
import ./geometry { Vector }
import ./lettering { glyphs }
import ./letters { letters_of }
import ./poster { strip_along, tape_along }
import ./printout { print }
import ./strokes { scribbled_poster, stroke_through }
import ./words { split }

test "a moved path stops whole at each limit, and slides along it" {
  path = stroke_through([(100, 200), (700, 300)])
  expect moved(path, :wide, -600, 5) == stroke_through([(-120, 205), (480, 305)])
  expect moved(path, :wide, 9999, 9999) == stroke_through([(720, 920), (1320, 1020)])
  expect moved(path, :tall, 9999, -9999) == stroke_through([(420, -120), (1020, -20)])
}

test "a cut leaves each piece at least half a tape's width" {
  path = stroke_through([(100, 200), (300, 200), (300, 500)])
  expect torn(Poster {}, path, 29.0) is none and torn(Poster {}, path, 471.0) is none
  expect torn(Poster {}, path, 30.0)?.0 == stroke_through([(100, 200), (130, 200)])
  expect torn(Poster {}, path, 470.0)?.1 == stroke_through([(300, 470), (300, 500)])
  expect torn(Poster { tape_width: 96 }, path, 47.0) is none
}

test "a cut at the middle of any slice tears the path right there" (seed: u64) {
  set_time_limit(120s)
  poster = scribbled_poster(seed)
  stroke = poster.strokes[0]
  for i, slice in strip_along(stroke, poster.tape_width) {
    if i % 9 != 0 { continue }
    middle = slice.from.at(0.0).toward(slice.to.at(0.0), 0.5)
    along = Path(stroke).nearest(middle, slice.span.0, slice.span.1)
    (first, second) = torn(poster, stroke, along) else continue

    // Smoothing takes the tape inside a bend, by at most a third of its width at a hairpin.
    expect (Path(stroke).at(slice.span.0) - slice.from.at(0.0)).length()
      < F64(poster.tape_width) / 3.0

    // A long slice cuts across a curve, so the tear is the nearest place on its part of the path,
    // rounded to whole units.
    for step in 0..=20 {
      other = Path(stroke).at(slice.span.0 + (slice.span.1 - slice.span.0) * F64(step) / 20.0)
      expect (second[0].vector() - middle).length() < (other - middle).length() + 0.71
    }

    expect distance_to(stroke, second[0].vector()) < 0.71
    expect length_of(first).is_near(along, 1.5)
  }
}

test "each strip keeps its own tuck as others come and go around it" {
  path = stroke_through([(100, 200), (700, 300)])
  poster = Poster { strokes: [path, path, path], tucked: Set.of([1]) }
  strips = poster.strips()
  changes = [
    replaced(strips, 0, []),
    replaced(strips, 1, []),
    replaced(strips, 0, [path, path]),
    replaced(strips, 1, [path, path]),
    swapped(strips, 1, 2),
  ]
  expect changes.map(it => poster.with_strips(it).tucked.keys()) == [[0], [], [2], [1, 2], [2]]
}

fn rearranged(poster: Poster, edit rng: random.Rng) -> Poster {
  place = rng.below(poster.strokes.size)
  stroke = poster.strokes[place]
  along = length_of(stroke) * rng.float()
  (dx, dy) = (rng.below(801) - 400, rng.below(801) - 400)
  pieces: List<Stroke> = match rng.below(4) {
    0 => [moved(stroke, poster.shape, dx, dy)]
    1 => [bent(poster, stroke, along, Vector { x: F64(dx), y: F64(dy) })]
    2 => if torn(poster, stroke, along) is some((a, b)) { [a, b] } else { [stroke] }
    else => [stroke.reversed()]
  }

  strips = replaced(poster.strips(), place, pieces)
  poster.with_strips(swapped(strips, place, rng.below(strips.size)))
}

test "however the strips are arranged, each letter is in plain view or queued, in order" (
  seed: u64,
) {
  set_time_limit(120s)
  var poster = scribbled_poster(seed), rng = random.new(seed)
  for _ in 0..8 { poster = rearranged(poster, edit rng) }

  words = split(letters_of("two eggs on rye\ntea\n".repeat(12)))
  tape = tape_along(poster.strips(), poster.tape_width)
  printout = print(words, tape, poster.sheet(), rng.chance(0.5))
  expect printout.printed().map(it => it.word) + printout.queue == words
  for word in printout.printed() {
    for glyph in glyphs(word, tape) {
      at = glyph.middle
      top = top_at(at, tape) else -1
      expect word.start <= top < word.end and tape[top].side == :face
      expect 0.0 < at.x < F64(poster.shape.width) and 0.0 < at.y < F64(poster.shape.height)
    }
  }
}
