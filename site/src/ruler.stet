// Measures a stroke, so that a place on it can be named by how far along it is.
import ./geometry { Vector }
import ./poster { Point }

// `distances` has how far along each point is.
pub type Ruler { points: List<Vector>, pub readonly distances: List<F64> }

pub fn Ruler.new(stroke: [Point]) -> Ruler {
  require stroke.size >= 2

  points = stroke.map(point => point.vector())
  var distances: List<F64> = [0.0]
  for i in 1..points.size {
    distances.push(distances[i - 1] + (points[i] - points[i - 1]).length())
  }

  Ruler { points, distances }
}

pub fn Ruler.length(self) -> F64 { @distances[@distances.size - 1] }

// The index of the point that ends the segment which this place is on.
pub fn Ruler.next_point(self, along: F64) -> Int {
  @distances.partition_point(it => it <= along).clamp(1, @distances.size - 1)
}

pub fn Ruler.at(self, along: F64) -> Vector {
  next = @next_point(along)
  heading = (@points[next] - @points[next - 1]).unit()
  @points[next - 1] + heading * (along - @distances[next - 1])
}

// The place from `from` to `to` that's nearest to a position.
pub fn Ruler.nearest(self, position: Vector, from: F64, to: F64) -> F64 {
  var best = to
  for next in @next_point(from)..=@next_point(to) {
    (start, end) = (@distances[next - 1], @distances[next])
    heading = (@points[next] - @points[next - 1]).unit()
    foot = start + (position - @points[next - 1]).along(heading)
    place = foot.clamp(start, end).clamp(from, to)
    if (@at(place) - position).length() < (@at(best) - position).length() { best = place }
  }

  best
}
