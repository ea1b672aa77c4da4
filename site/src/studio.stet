// The poster that's being made, and each way of changing it.
import ./patterns { Pattern }
import ./poster { Poster, Stroke }
import ./samples { Sample }

const welcome = Poster { text: Sample.lunch.text, strokes: Pattern.tangle.strokes(Poster {}) }

pub var poster = welcome

pub fn add_stroke(take stroke: Stroke) { @poster.strokes.push(stroke) }
pub fn set_text(text: Str) { @poster.text = text }
pub fn clear_tape() { @poster.strokes.clear() }

pub fn use_pattern(pattern: Pattern) {
  @poster.strokes = pattern.strokes(@poster, seed: u64(Random.below(1_000_000)))
}
