// The rules for changing one strip among the others.
import ./poster { Stroke }

// Puts any number of pieces in a strip's place. Every change to a strip's path goes through this.
pub fn replaced(strokes: [Stroke], place: Int, pieces: [Stroke]) -> List<Stroke> {
  require 0 <= place < strokes.size
  claim result.size == strokes.size - 1 + pieces.size
  claim every i, piece in pieces { result[place + i] == piece }

  // No other strip's path changes, and nor does their order.
  claim every i in 0..place { result[i] == strokes[i] }
  claim every i in place + 1..strokes.size { result[i - 1 + pieces.size] == strokes[i] }

  strokes[..place] + pieces + strokes[place + 1..]
}

pub fn swapped(strokes: [Stroke], place: Int, other: Int) -> List<Stroke> {
  require 0 <= place < strokes.size and 0 <= other < strokes.size
  claim result.size == strokes.size
  claim result[place] == strokes[other] and result[other] == strokes[place]
  claim every i, stroke in strokes { i == place or i == other or result[i] == stroke }

  var order: List<Stroke> = strokes
  order.swap(place, other)
  order
}
