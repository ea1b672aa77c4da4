import random
import ./eye { top_at }
import ./printing { tape_through }
import ./strokes { scribbled_poster, through }
import ./tape { Rib }

test "a press picks the paper that an eye sees on top" (seed: u64) {
  poster = scribbled_poster(seed)
  strips = poster.strips().map(strip => strip.slices(poster.tape_width))
  var rng = random.new(seed)
  for stroke in poster.strokes {
    point =
      stroke[rng.below(stroke.size)].vector() + Vector { x: rng.normal(), y: rng.normal() } * 20.0
    picked =
      topmost(strips, point).map(it => { strips[..it.strip].sum(slices => slices.size) + it.slice })

    expect picked == top_at(point, strips.flatten())
  }
}

test "a press on the seam between two slices picks one, and one beside a twisted slice doesn't" {
  straight = tape_through([[(0, 100), (300, 100)]])
  expect topmost([straight], straight[20].from.at(0.0)) == Pick { strip: 0, slice: 20 }

  [a, b, c, d] = through([(0, 0), (100, 100), (100, 0), (0, 100)]) else panic("expected four")
  twisted = Slice { from: Rib { left: a, right: b }, to: Rib { left: c, right: d } }
  expect topmost([[twisted]], Vector { x: 50.0, y: 20.0 }) is not none
  expect topmost([[twisted]], Vector { x: 20.0, y: 50.0 }) is none
}
