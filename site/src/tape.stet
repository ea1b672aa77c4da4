// Lays paper along a stroke, as a row of thin slices.
import math { pi }
import ./geometry { Vector }
import ./route

// After a fold, the paper lies face down for a little, and then curls face up again. If there's too
// little of the leg left to be worth printing on, it stays face down until the next fold.
const face_down_slices = 8
pub const curl_slices = 24
const shortest_curling_leg = 52

// How wide the paper looks in the middle of a curl, as a share of its width.
const curl_waist = 0.42

// A line across the tape. Its left end is where the tops of the letters point.
pub data Rib { left: Vector, right: Vector }

// The point that's `share` of the way from the middle to the left edge, where -1 is the right edge.
pub fn Rib.at(self, share: F64) -> Vector { @right.toward(@left, (1.0 + share) / 2.0) }
pub fn Rib.forward(self) -> Vector { (@right - @left).quarter_turn_left().unit() }
pub fn Rib.reversed(self) -> Rib { Rib { left: @right, right: @left } }

// Which side of the paper shows. A curl shows both, and counts its slices from 0.
pub type Side = face | back | curl(Int)

// How a slice meets the one beside it.
pub type Joint = flat | crease | tear

// `span` is how far along its stroke the slice starts and ends.
pub data Slice {
  from: Rib,
  to: Rib,
  side: Side = :face,
  start: Joint = :flat,
  end: Joint = :flat,
  span: (F64, F64) = (0.0, 0.0),
  is_tucked: Bool = false,
}

// Which paper is on top, for the words, for a press and for painting. Tucked paper lies under all
// that isn't, and otherwise the later lies over the earlier. It's inline for room.stet's sake,
// whose inner loop is most of the time that Fit words takes.
pub inline fn Slice.lies_over(self, other: Slice, is_later: Bool) -> Bool {
  if @is_tucked { is_later and other.is_tucked } else { is_later or other.is_tucked }
}

// If not, a search for the paper over this slice can leave out all that's earlier.
pub fn Slice.may_lie_under_earlier(self) -> Bool { @is_tucked }

fn slice_length(width: F64) -> F64 { width / F64(route.steps_per_width) }

// Each stroke is a new strip, which starts face up.
pub fn lay(stroke: [Vector], width: F64) -> List<Slice> {
  legs = route.legs(stroke, width)
  var tape = List<Slice>(), steps_before = 0.0
  for i, leg in legs {
    // A fold swaps the paper's edges.
    first = tape.last()?.to.reversed() else rib_at(leg, 0, width)
    is_last = i == legs.size - 1
    last = if is_last { rib_at(leg, leg.size - 1, width) } else { crease(leg, legs[i + 1], width) }
    ribs = [(first, 0.0)] + ribs_between(leg, first, last, width) + [(last, F64(leg.size - 1))]
    distances = ribs.map(((_, steps)) => (steps_before + steps) * slice_length(width))
    steps_before += F64(leg.size - 1)

    var slices = List.filled_by(ribs.size - 1, at => {
      Slice { from: ribs[at].0, to: ribs[at + 1].0, span: (distances[at], distances[at + 1]) }
    })

    slices[0].start = if i == 0 { :tear } else { :crease }
    slices[ribs.size - 2].end = if is_last { :tear } else { :crease }
    if tape.last()?.side == Side.face { turn_over(edit slices) }
    tape.append(slices)
  }

  tape
}

fn turn_over(edit slices: List<Slice>) {
  if slices.size < shortest_curling_leg {
    for edit slice in slices { slice.side = :back }
    return
  }

  for i in 0..face_down_slices { slices[i].side = :back }
  for step in 0..curl_slices { slices[face_down_slices + step].side = :curl(step) }
  for step in 1..curl_slices {
    at = face_down_slices + step
    slices[at].from = curled(slices[at].from, step)
    slices[at - 1].to = slices[at].from
  }
}

fn curled(rib: Rib, step: Int) -> Rib {
  Rib { left: rib.at(curl_breadth(step)), right: rib.at(-curl_breadth(step)) }
}

fn curl_angle(step: Int) -> F64 { pi * F64(step) / F64(curl_slices) }

fn curl_breadth(step: Int) -> F64 {
  curl_angle(step).cos().hypot(curl_waist * curl_angle(step).sin())
}

// Where the paper's raised edge crosses a rib of a curl, with the face on its left.
pub fn curl_edge(step: Int) -> F64 { curl_angle(step).cos() / curl_breadth(step) }

// Folding mirrors the paper, so the crease is the mirror that turns one leg into the next.
fn crease(before: [Vector], after: [Vector], width: F64) -> Rib {
  arriving = heading(before, before.size - 1)
  line = (heading(after, 0) - arriving).quarter_turn_left().unit()
  slant = line.along(arriving.quarter_turn_left())
  half = line * (width / 2.0 / max(slant.abs(), 0.45)).copysign(slant)
  Rib { left: after[0] + half, right: after[0] - half }
}

// Ribs are spaced along the side of the letters that's on the inside of a bend, so that letters
// fan out there and don't collide. Each comes with how many of the route's steps it is along the
// leg.
fn ribs_between(leg: [Vector], first: Rib, last: Rib, width: F64) -> List<(Rib, F64)> {
  steps = List.filled_by(leg.size - 1, i => inner_length(leg, i, width))
  end = steps.sum() - overhang(last, heading(leg, leg.size - 1), width)
  var ribs = List<(Rib, F64)>(), passed = 0.0
  var next = overhang(first, heading(leg, 0), width)
  for i, step in steps {
    while next < min(passed + step, end) {
      share = (next - passed) / step
      direction = heading(leg, i).toward(heading(leg, i + 1), share).unit()
      ribs.push((across(leg[i].toward(leg[i + 1], share), direction, width), F64(i) + share))
      next += slice_length(width)
    }

    passed += step
  }

  ribs
}

fn inner_length(leg: [Vector], at: Int, width: F64) -> F64 {
  length = (leg[at + 1] - leg[at]).length()
  turn = (heading(leg, at + 1) - heading(leg, at)).length()
  half_letter_height = width * 0.16
  max(length - turn * half_letter_height, length / 2.0)
}

// How far from a leg's end its square ribs must start, to be clear of the crease or the tear there.
fn overhang(end: Rib, direction: Vector, width: F64) -> F64 {
  (end.left - end.right).along(direction).abs() / 2.0 + width * 0.15
}

fn heading(leg: [Vector], at: Int) -> Vector {
  (leg[min(at + 1, leg.size - 1)] - leg[max(at - 1, 0)]).unit()
}

fn rib_at(leg: [Vector], at: Int, width: F64) -> Rib { across(leg[at], heading(leg, at), width) }

fn across(middle: Vector, direction: Vector, width: F64) -> Rib {
  half = direction.quarter_turn_left() * (width / 2.0)
  Rib { left: middle + half, right: middle - half }
}
