// A poster as its maker left it. Everything that's shown is worked out from this.
import json { Json }
import ./geometry { Vector }
import ./quad { Bounds }
import ./tape { Slice, lay }
import ./themes { Theme }

const long_side = 1200

pub table Shape | label: Str | width: Int | height: Int {
  wide          | "Wide"     | long_side  | 900
  square        | "Square"   | 1050       | 1050
  tall          | "Tall"     | 900        | long_side
}

pub Shape is Json

// A stroke can go this far off the sheet, which is enough for the tape to leave it altogether.
pub const bleed = 120

// A smaller move than this is only a tremor.
const shortest_move = 4.0

pub type Coordinate = Int where -bleed <= it <= long_side + bleed
pub data Point { x: Coordinate, y: Coordinate }
pub Point is Json
pub type Stroke = List<Point>

// A stroke is the points that were drawn, and a strip is the tape that's laid along them.
pub data Strip { stroke: Stroke, is_tucked: Bool = false }

pub fn untucked(strokes: [Stroke]) -> List<Strip> { strokes.map(stroke => Strip { stroke }) }

pub fn Point.vector(self) -> Vector { Vector { x: F64(@x), y: F64(@y) } }

pub fn moves_on(stroke: [Point], point: Point) -> Bool {
  last = stroke.last() else return true
  (point.vector() - last.vector()).length() >= shortest_move
}

pub const narrowest_tape = 30
pub const widest_tape = 96
pub type TapeWidth = Int where narrowest_tape <= it <= widest_tape

// `tucked` has the places in `strokes` of the tucked strips. It's a field of its own so that older
// posters still open, and an older page can still open these. Those two fields are the saved form,
// which only this file works with. The others go through `strips` and `with_strips`.
pub data Poster {
  text: Text = "",
  strokes: List<Stroke> = [],
  tucked: Set<Int> = Set(),
  tape_width: TapeWidth = 60,
  theme: Theme = :tomato,
  shape: Shape = :wide,
  has_small_print: Bool = true,
  has_upright_tickets: Bool = false,
}

pub Poster is Json { has_upright_tickets as "has_upright_words" }

pub fn Poster.strips(self) -> List<Strip> {
  // Other claims rely on this function, so what it gives is written out again here.
  claim result.map(strip => strip.stroke) == @strokes
  claim every place, strip in result { strip.is_tucked == @tucked.has(place) }

  List.filled_by(@strokes.size, i => Strip { stroke: @strokes[i], is_tucked: @tucked.has(i) })
}

// Strips are added, removed and reordered through this, so that each keeps its own tuck.
pub fn Poster.with_strips(self, strips: [Strip]) -> Poster {
  claim result.strips() == strips
  claim identical(result, Poster { ..self, strokes: result.strokes, tucked: result.tucked })

  var tucked = Set<Int>()
  for place, strip in strips {
    if strip.is_tucked { tucked.add(place) }
  }

  Poster { ..self, strokes: strips.map(strip => strip.stroke), tucked }
}

// Tucks a strip, or brings it back up if it's tucked.
pub fn tuck_switched(poster: Poster, place: Int) -> Poster {
  require 0 <= place < poster.strokes.size
  claim every i, strip in result.strips() {
    strip.is_tucked == (poster.strips()[i].is_tucked != (i == place))
  }

  // Nothing else changes, so every strip keeps its stroke and its place in the reading order.
  claim identical(result, Poster { ..poster, tucked: result.tucked })

  var tucked = poster.tucked
  if not tucked.swap_remove(place) { tucked.add(place) }
  Poster { ..poster, tucked }
}

pub proof fn switching_twice_gives_back_the_poster(poster: Poster, place: Int) {
  require 0 <= place < poster.strokes.size
  claim tuck_switched(tuck_switched(poster, place), place) == poster
}

pub fn Poster.sheet(self) -> Bounds {
  Bounds { left: 0, top: 0, right: @shape.width, bottom: @shape.height }
}

// Where a position in a box of some other size falls, once that box is stretched over the sheet.
pub fn Shape.point_stretched_from(self, size: Vector, position: Vector) -> Point {
  @point_near(@position_stretched_from(size, position))
}

// Unlike a stroke's points, this may be any distance off the sheet.
pub fn Shape.position_stretched_from(self, size: Vector, position: Vector) -> Vector {
  Vector { x: position.x * F64(@width) / size.x, y: position.y * F64(@height) / size.y }
}

// The nearest point that a stroke can have.
pub fn Shape.point_near(self, position: Vector) -> Point {
  Point {
    x: position.x.round().to_int_clamped(-bleed, @width + bleed),
    y: position.y.round().to_int_clamped(-bleed, @height + bleed),
  }
}

// The drawing stretches with the sheet, so that none of it falls off.
pub fn Poster.reshaped(self, shape: Shape) -> Poster {
  claim result.strokes.size == @strokes.size and identical(result.tucked, @tucked)

  size = Vector { x: F64(@shape.width), y: F64(@shape.height) }
  strokes =
    @strokes.map(stroke => stroke.map(point => shape.point_stretched_from(size, point.vector())))
  Poster { ..self, shape, strokes }
}

pub fn tape_along(strips: [Strip], width: TapeWidth) -> List<Slice> {
  strips.flat_map(strip => strip.slices(width))
}

pub fn Strip.slices(self, width: TapeWidth) -> List<Slice> {
  laid = lay(@stroke.map(point => point.vector()), F64(width))
  laid.map(slice => Slice { ..slice, is_tucked: @is_tucked })
}

// A click, or a slip of the hand, would only leave a sliver of paper.
pub fn Poster.is_worth_laying(self, stroke: [Point]) -> Bool {
  stroke.any(point => (point.vector() - stroke[0].vector()).length() >= F64(@tape_width) / 2.0)
}
