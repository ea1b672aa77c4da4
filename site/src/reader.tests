// What a reader sees of a line, on leftward tape, and the words that tests try there.
import ./lettering { glyphs }
import ./printing { printout_of }
import ./strokes { through }
import ./tape { lay }

// Lists the letters from left to right, and puts "↓" before any that's upside down.
pub fn seen(text: Str) -> Text {
  tape = lay(through([(1190, 300), (10, 300)]), 30.0)
  shown = printout_of(text, tape)
  expect shown.queue.is_empty()

  shown.printed()
    .reversed()
    .map(word => {
      placed = glyphs(word, tape).sorted_by(it => it.middle.x.to_int_clamped())
      placed.map(it => (if it.is_upside_down() { "↓" } else { "" }) + it.letter).join("")
    })
    .join(" ")
}

// An editor would reorder Hebrew that's written from left to right, so here it's spelled in codes.
pub const bet = "\u{5d1}"
pub const het = "\u{5d7}"
pub const mem = "\u{5dd}"

// Each of these looks the same in a right-to-left word as it does by itself.
pub const samples: List<Text> = [
  "7 25 3.50 19:30 1,000 10-12 50% $5 30° \u{662}\u{665} \u{662}\u{66b}\u{665}",
  "Wi-Fi MP3 café чай (25) [ab] \{12} <ab> «ab» ‹ab› ? 🥧",
].flat_map(row => row.words().list().map(word => Text(word)))

pub type Sample = Int where 0 <= it < samples.size
