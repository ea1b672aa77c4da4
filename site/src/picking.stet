// Finds the paper that a press lands on.
import ./geometry { Vector }
import ./tape { Slice }

pub data Pick { strip: Size, slice: Size }

// Quad.overlaps won't do, since it takes a twisted slice for much larger than it's painted.
fn is_under(slice: Slice, point: Vector) -> Bool {
  (from, to) = (slice.from, slice.to)
  sides = [
    (from.left, to.left),
    (to.left, to.right),
    (to.right, from.right),
    (from.right, from.left),
  ]
  sides.count(((a, b)) => passes_below(a, b, point)) % 2 == 1
}

fn passes_below(a: Vector, b: Vector, point: Vector) -> Bool {
  (left, right) = if a.x < b.x { (a, b) } else { (b, a) }
  left.x <= point.x < right.x and (point - left).along((right - left).quarter_turn_left()) > 0.0
}

pub fn topmost(strips: [List<Slice>], point: Vector) -> Pick? {
  // A press picks nothing just when it's on bare sheet.
  claim (result is none) == every slices in strips {
    every slice in slices { not is_under(slice, point) }
  }

  // Otherwise it picks paper that's there. Any other paper there is tucked under it, or else is
  // tucked just as it is and comes earlier.
  claim if result is some(pick) {
    is_under(strips[pick.strip][pick.slice], point) and every strip, slices in strips {
      every at, other in slices {
        if not is_under(other, point) {
          true
        } else if other.is_tucked == strips[pick.strip][pick.slice].is_tucked {
          strip < pick.strip or (strip == pick.strip and at <= pick.slice)
        } else {
          other.is_tucked
        }
      }
    }
  }

  last_under(strips, point, is_tucked: false) else last_under(strips, point, is_tucked: true)
}

fn last_under(strips: [List<Slice>], point: Vector, is_tucked: Bool) -> Pick? {
  for strip, slices in reverse strips {
    if slices.find_last_where(it => it.is_tucked == is_tucked and is_under(it, point))
        is some(slice) {
      return Pick { strip, slice }
    }
  }

  none
}
