// Finds the paper that a press lands on.
import ./geometry { Vector }
import ./tape { Slice }

pub data Pick { strip: Size, slice: Size }

// Quad.overlaps won't do, since it takes a twisted slice for much larger than it's painted.
fn is_under(slice: Slice, point: Vector) -> Bool {
  (from, to) = (slice.from, slice.to)
  sides = [
    (from.left, to.left),
    (to.left, to.right),
    (to.right, from.right),
    (from.right, from.left),
  ]
  sides.count(((a, b)) => passes_below(a, b, point)) % 2 == 1
}

fn passes_below(a: Vector, b: Vector, point: Vector) -> Bool {
  (left, right) = if a.x < b.x { (a, b) } else { (b, a) }
  left.x <= point.x < right.x and (point - left).along((right - left).quarter_turn_left()) > 0.0
}

pub fn topmost(strips: [List<Slice>], point: Vector) -> Pick? {
  // A press picks nothing just when it's on bare sheet.
  claim (result is none) == every slices in strips {
    every slice in slices { not is_under(slice, point) }
  }

  // Otherwise it picks paper that's there. Any other paper there is tucked under it, or else is
  // tucked just as it is and comes earlier.
  claim if result is some(pick) {
    is_under(strips[pick.strip][pick.slice], point) and every strip, slices in strips {
      every at, other in slices {
        if not is_under(other, point) {
          true
        } else if other.is_tucked == strips[pick.strip][pick.slice].is_tucked {
          strip < pick.strip or (strip == pick.strip and at <= pick.slice)
        } else {
          other.is_tucked
        }
      }
    }
  }

  // The search goes from the last slice to the first, so none is later than the top one so far.
  var top: Pick? = none
  for strip, slices in reverse strips {
    for at, slice in reverse slices {
      invariant is_top_so_far(top, strips, point, (strip, at))

      if top is some(pick)
          and not slice.lies_over(strips[pick.strip][pick.slice], is_later: false) {
        continue
      }

      if is_under(slice, point) {
        top = Pick { strip, slice: at }
        if not slice.may_lie_under_earlier() { return top }
      }
    }
  }

  top
}

// From one strip's slice on, all the paper at the point is tucked, and `top` is the last of it.
spec fn is_top_so_far(top: Pick?, strips: [List<Slice>], point: Vector, from: (Int, Int)) -> Bool {
  if top is some(pick) {
    is_there = is_under(strips[pick.strip][pick.slice], point)
    if not is_there or (pick.strip, pick.slice) < from { return false }
  }

  every strip, slices in strips {
    every at, other in slices {
      if (strip, at) >= from and is_under(other, point) {
        other.is_tucked and top is some(last) and (strip, at) <= (last.strip, last.slice)
      }
    }
  }
}
