// A poster as its maker left it. Everything that's shown is worked out from this.
import json { Json }
import ./geometry { Vector }
import ./quad { Bounds }
import ./themes { Theme }

const long_side = 1200
const short_side = 900

// A stroke can go this far off the sheet, which is enough for the tape to leave it altogether.
const bleed = 120

// A smaller move than this is only a tremor.
const shortest_move = 4.0

pub type Coordinate = Int where -bleed <= it <= long_side + bleed
pub data Point { x: Coordinate, y: Coordinate }
pub Point is Json
pub type Stroke = List<Point>

pub fn Point.vector(self) -> Vector { Vector { x: F64(@x), y: F64(@y) } }

pub fn moves_on(stroke: [Point], point: Point) -> Bool {
  last = stroke.last() else return true
  (point.vector() - last.vector()).length() >= shortest_move
}

pub type TapeWidth = Int where 36 <= it <= 96

pub data Poster {
  text: Text = "",
  strokes: List<Stroke> = [],
  tape_width: TapeWidth = 60,
  theme: Theme = :tomato,
}

pub Poster is Json

pub fn Poster.sheet(self) -> Bounds {
  Bounds { left: 0, top: 0, right: long_side, bottom: short_side }
}

// Where a position in a box of some other size falls, once that box is stretched over the sheet.
pub fn Poster.point_stretched_from(self, size: Vector, position: Vector) -> Point {
  (width, height) = (@sheet().right, @sheet().bottom)
  Point {
    x: (position.x * F64(width) / size.x).round().to_int_clamped(-bleed, width + bleed),
    y: (position.y * F64(height) / size.y).round().to_int_clamped(-bleed, height + bleed),
  }
}

// A click, or a slip of the hand, would only leave a sliver of paper.
pub fn Poster.is_worth_laying(self, stroke: [Point]) -> Bool {
  stroke.any(point => (point.vector() - stroke[0].vector()).length() >= F64(@tape_width) / 2.0)
}
