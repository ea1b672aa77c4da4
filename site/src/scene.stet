// What's on the sheet at this moment, which includes a stroke that's still being drawn.
import ./pen
import ./poster { Point }
import ./studio
import ./tape { Slice, lay }

// These are apart so that, while someone draws, only their newest stroke is laid again.
live width = F64(studio.poster.tape_width)
live finished_tape = studio.poster.strokes.flat_map(stroke => tape_along(stroke))
pub live tape = @finished_tape + tape_along(pen.stroke)

fn tape_along(stroke: [Point]) -> List<Slice> { lay(stroke.map(point => point.vector()), @width) }
