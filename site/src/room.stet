// Finds the slices of a tape on which print could be read.
import ./quad { Bounds, Quad }
import ./tape { Slice }

// Ink stays within this share of the tape's width.
pub const ink_share = 0.84

// Slices are searched in bundles, most of which are too far away to be opened.
const bundle_size = 32

fn band(slice: Slice, share: F64) -> Quad {
  // The claims below rely on this function, so its corners are written out again here. They go
  // around the slice from end to end, and reach equally far to each side of its middle.
  spec toward_left = (1.0 + share) / 2.0
  spec toward_right = (1.0 + -share) / 2.0
  claim identical(result.corners[0], slice.from.right.toward(slice.from.left, toward_left))
  claim identical(result.corners[1], slice.to.right.toward(slice.to.left, toward_left))
  claim identical(result.corners[2], slice.to.right.toward(slice.to.left, toward_right))
  claim identical(result.corners[3], slice.from.right.toward(slice.from.left, toward_right))

  Quad([slice.from.at(share), slice.to.at(share), slice.to.at(-share), slice.from.at(-share)])
}

// Tucked paper is under all that isn't. Otherwise later paper is on top, but the very next slice
// only touches this one.
spec fn could_cover(tape: [Slice], other: Int, at: Int) -> Bool {
  if tape[other].is_tucked == tape[at].is_tucked { other >= at + 2 } else { tape[at].is_tucked }
}

// A slice can be read if it lies flat, face up and on the sheet, and no paper lies over its ink.
pub spec fn is_readable(tape: [Slice], at: Int, sheet: Bounds) -> Bool {
  slice = tape[at]
  ink = band(slice, ink_share)
  slice.side == :face
    and slice.start == :flat
    and slice.end == :flat
    and sheet.holds(ink.bounds)
    and every other in 0..tape.size {
      not (could_cover(tape, other, at) and ink.overlaps(band(tape[other], 1.0)))
    }
}

pub fn find(tape: [Slice], sheet: Bounds) -> List<Bool> {
  claim result.size == tape.size
  claim every at in 0..tape.size { result[at] == is_readable(tape, at, sheet) }

  paper = tape.map(slice => band(slice, 1.0))
  bundles = bundled(paper)
  List.filled_by(tape.size, at => {
    ink = band(tape[at], ink_share)
    tape[at] is Slice { side: :face, start: :flat, end: :flat, .. }
      and sheet.holds(ink.bounds)
      and is_uncovered(ink, at, tape, paper, bundles)
  })
}

spec fn are_bundles_of(bundles: [Bounds], paper: [Quad]) -> Bool {
  bundles.size == (paper.size + bundle_size - 1) / bundle_size
    and every at in 0..paper.size { bundles[at / bundle_size].holds(paper[at].bounds) }
}

fn bundled(paper: [Quad]) -> List<Bounds> {
  claim are_bundles_of(result, paper)

  var bundles = List<Bounds>()
  for at, quad in paper {
    if at % bundle_size == 0 { bundles.push(quad.bounds) }
    bundles[at / bundle_size] = bundles[at / bundle_size].joined(quad.bounds)
  }

  bundles
}

fn is_uncovered(ink: Quad, own: Int, tape: [Slice], paper: [Quad], bundles: [Bounds]) -> Bool {
  proved require 0 <= own < tape.size and paper.size == tape.size and are_bundles_of(bundles, paper)
  claim result == every other in 0..paper.size {
    not (could_cover(tape, other, own) and ink.overlaps(paper[other]))
  }

  slice = tape[own]

  // The very next slice only touches this one, so it doesn't count as later paper.
  later = own + 2
  var at = if slice.may_lie_under_earlier() { 0 } else { later }
  while at < paper.size {
    invariant every passed in 0..min(at, paper.size) {
      not (could_cover(tape, passed, own) and ink.overlaps(paper[passed]))
    }

    if not ink.bounds.meets(bundles[at / bundle_size]) {
      // Each slice's box is inside its bundle's, so none of them meets the ink's either.
      prove every skipped in at..min((at / bundle_size + 1) * bundle_size, paper.size) {
        not ink.bounds.meets(paper[skipped].bounds)
      }

      at = (at / bundle_size + 1) * bundle_size
    } else if tape[at].lies_over(slice, is_later: at >= later) and ink.overlaps(paper[at]) {
      return false
    } else {
      at += 1
    }
  }

  true
}
