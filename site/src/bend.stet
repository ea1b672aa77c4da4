// Bends a stroke around one place on it. Its tape is then laid as usual, so a sharp bend folds.
import ./geometry { Vector }
import ./poster { Point, Poster, Stroke }
import ./ruler { Ruler }

// The stroke follows for this many tape widths on either side of the place that's pulled.
const reach_in_widths = 3.0

// A long, straight stretch is given this many points in each tape width, so that it can curve.
const points_per_width = 6.0

// The stroke is kept up to `end`. The place at `peak` moves by all of `pull`, and the others by
// less and less, down to nothing at `from` and `to`.
data Bend { pull: Vector, from: F64, peak: F64, to: F64, end: F64 }

// Pulls the place that's `along` the stroke.
pub fn bent(poster: Poster, stroke: [Point], along: F64, pull: Vector) -> Stroke {
  // A strip that changes is never left too short to be drawn.
  claim result == stroke or poster.is_worth_laying(result)

  if pull == Vector {} { return stroke }
  var best = pulled(poster, stroke, along, pull)
  if not poster.is_worth_laying(best) {
    best = pulled_less(poster, stroke, along, pull) else return stroke
  }

  // Sliding a point along a straight stretch leaves its shape as it was.
  if turns_of(best) == turns_of(stroke) { stroke } else { best }
}

// Finds by halving how much of a pull leaves the strip long enough.
fn pulled_less(poster: Poster, stroke: [Point], along: F64, pull: Vector) -> Stroke? {
  var best: Stroke? = none, enough = 0.0, too_much = 1.0
  for _ in 0..12 {
    share = (enough + too_much) / 2.0
    tried = pulled(poster, stroke, along, pull * share)
    if poster.is_worth_laying(tried) {
      best = tried
      enough = share
    } else {
      too_much = share
    }
  }

  best
}

fn pulled(poster: Poster, stroke: [Point], along: F64, pull: Vector) -> Stroke {
  (width, length) = (F64(poster.tape_width), Ruler(stroke).length())
  reach = reach_in_widths * width

  // Nobody can press the very end, so a press that's near enough counts as one.
  end_zone = min(width, length / 3.0)
  if along < end_zone {
    backward = stroke.reversed()
    return end_bend(Ruler(backward), length - along, pull, reach).apply(poster, backward).reversed()
  }

  if length - along < end_zone {
    return end_bend(Ruler(stroke), along, pull, reach).apply(poster, stroke)
  }

  Bend { pull, from: along - reach, peak: along, to: along + reach, end: length }.apply(
    poster, stroke,
  )
}

// An end that's pushed in backs along the stroke, or the tape would crumple. What's left of the
// pull then bends it. The other end stays put, however short the strip is.
fn end_bend(ruler: Ruler, along: F64, pull: Vector, reach: F64) -> Bend {
  from = max(along - reach, 0.0)
  target = ruler.at(along) + pull

  // It backs only while that brings it nearer, so it can't jump to where the stroke comes round
  // again. The strides are long enough to step over a hand's wobble.
  (furthest, stride) = (min(from + 1.0, along), reach / 12.0)
  var back = along
  while back - stride > furthest
      and (ruler.at(back - stride) - target).length() < (ruler.at(back) - target).length() {
    back -= stride
  }

  peak = ruler.nearest(target, max(back - stride, furthest), min(back + stride, along))

  // The tip that's beyond the press comes along, but is used up before the tape folds back.
  tip = min(ruler.length() - along, peak - furthest)
  Bend { pull: target - ruler.at(peak), from, peak, to: F64.infinity(), end: peak + tip }
}

fn Bend.apply(self, poster: Poster, stroke: [Point]) -> Stroke {
  ruler = Ruler(stroke)
  (first, last) = (max(@from, 0.0), min(@to, @end))
  stops = [first, @peak, last].list() + ruler.distances.filter(it => first < it < last)
  places = filled_in(stops.sorted(), F64(poster.tape_width) / points_per_width)

  var points: Stroke = stroke[..ruler.distances.partition_point(it => it < first)]
  for place in places {
    point = poster.shape.point_near(ruler.at(place) + @pull * @share_at(place))
    if points.last() != point { points.push(point) }
  }

  if last < @end { points.extend(stroke[ruler.next_point(last)..]) }
  points
}

// This curve is so flat at its feet that smoothing the tape hardly spreads the bend any further.
fn Bend.share_at(self, place: F64) -> F64 {
  away = if place < @peak {
    (@peak - place) / (@peak - @from)
  } else {
    (place - @peak) / (@to - @peak)
  }

  near = 1.0 - away * away
  near * near * near
}

fn filled_in(stops: [F64], longest_gap: F64) -> List<F64> {
  var places: List<F64> = [stops[0]]
  for i in 1..stops.size {
    gap = stops[i] - stops[i - 1]
    parts = (gap / longest_gap).ceil().to_int_clamped()
    for part in 1..=parts { places.push(stops[i - 1] + gap * F64(part) / F64(parts)) }
  }

  places
}

// A stroke's ends, and the points where it changes direction.
fn turns_of(stroke: [Point]) -> List<Vector> {
  var turns = List<Vector>()
  for point in stroke {
    if turns.size >= 2 {
      last = turns[turns.size - 1]
      (arriving, leaving) = (last - turns[turns.size - 2], point.vector() - last)
      if arriving.quarter_turn_left().along(leaving) == 0.0 and arriving.along(leaving) >= 0.0 {
        turns.pop()
      }
    }

    if turns.last() != point.vector() { turns.push(point.vector()) }
  }

  turns
}
