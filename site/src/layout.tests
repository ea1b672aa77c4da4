import ./geometry { Vector }
import ./printing { tape_through, wide_sheet, words_of }
import ./strokes { through }
import ./tape { lay }

const across: List<(Int, Int)> = [(100, 100), (601, 100)]

fn layout_of(text: Str, tape: [Slice]) -> Layout { compose(words_of(text), tape, wide_sheet) }

fn spans(layout: Layout) -> List<(Int, Int)> { layout.printed.map(it => (it.start, it.end)) }

test "a letter or a space takes three slices, and a ticket's stub takes eleven" {
  expect spans(layout_of("two eggs\ntea", tape_through([across]))) == [(1, 21), (24, 36), (39, 59)]
  expect spans(layout_of("寿司", tape_through([across]))) == [(1, 18), (18, 24)]
}

// The second stroke covers x from 270 to 330, which is slices 33 to 45.
test "a covered word moves along with those after it, and pushes the last into the queue" {
  text = "two eggs on rye with butter"
  expect layout_of(text, tape_through([across])).queue.is_empty()

  crossed = layout_of(text, tape_through([across, [(300, 60), (300, 145)]]))
  expect spans(crossed) == [(1, 21), (46, 58), (61, 67), (70, 79), (82, 94)]
  expect crossed.queue.map(word => word.text()) == ["butter"]
}

// The stroke goes along y = 300, up and round, and then down across itself at x = 300.
test "a stroke that loops back over its own word moves that word along too" {
  loop_back = List.filled_by(91, i => {
    angle = F64(i * 3).to_radians()
    Vector { x: 400.0 + 100.0 * angle.sin(), y: 200.0 + 100.0 * angle.cos() }
  })

  stroke = through([(100, 300)]) + loop_back
  text = "two eggs on rye"
  expect spans(layout_of(text, lay(stroke, 60.0))) == [(1, 21), (24, 36), (39, 45), (48, 57)]

  crossed = layout_of(text, lay(stroke + through([(300, 400)]), 60.0))
  expect spans(crossed) == [(1, 21), (46, 58), (61, 67), (70, 79)]
}

test "with no tape, every word waits" { expect layout_of("two eggs", []).queue.size == 2 }
