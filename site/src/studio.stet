// The poster that's being made, and each way of changing it.
import ./poster { Poster, Stroke }

pub var poster = Poster {}

pub fn add_stroke(take stroke: Stroke) { @poster.strokes.push(stroke) }
pub fn set_text(text: Str) { @poster.text = text }
