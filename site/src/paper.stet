// Works out the shapes that the paper is painted with.
import ./geometry { Vector }
import ./tape { Rib, Slice, curl_edge, curl_slices }

// The tape is painted a piece at a time. A piece is too short to loop over itself, so painting them
// from the bottom up puts the right paper on top.
const longest_piece = 28

// A piece casts the shadow for a few slices ahead of itself. If the next piece cast that, it would
// fall across the seam between the two.
const shadow_lead = 4

const teeth = 7

// `ticket` counts the tickets that have started by this piece.
pub data Piece { key start: Int, ticket: Int, slices: List<Slice>, casting: List<Slice> }

fn Piece.lies_over(self, other: Piece) -> Bool {
  @slices[0].lies_over(other.slices[0], is_later: @start > other.start)
}

pub fn pieces(tape: [Slice], ticket_starts: [Int]) -> List<Piece> {
  var found = List<Piece>()
  for (leg_start, leg_end) in legs(tape) {
    var start = leg_start
    while start < leg_end {
      ticket = ticket_starts.partition_point(at => at <= start)
      end = piece_end(tape, leg_start, start, min(leg_end, ticket_starts.get(ticket) else leg_end))
      shadow_start = if start == leg_start { start } else { min(start + shadow_lead, leg_end) }
      casting = tape[shadow_start..min(end + shadow_lead, leg_end)]
      found.push(Piece { start, ticket, slices: tape[start..end], casting })
      start = end
    }
  }

  found.sort_with((lower, upper) => upper.lies_over(lower))
  found
}

fn legs(tape: [Slice]) -> List<(Int, Int)> {
  var found = List<(Int, Int)>()
  for at, slice in tape {
    if slice.end != :flat { found.push((found.last()?.1 else 0, at + 1)) }
  }

  found
}

// Counting from the start of the leg keeps most pieces the same when a ticket moves.
fn piece_end(tape: [Slice], leg_start: Int, start: Int, limit: Int) -> Int {
  if tape[start].side is :curl(_) { return start + curl_slices }
  for at in start + 1..limit {
    if tape[at].side != tape[start].side or (at - leg_start) % longest_piece == 0 { return at }
  }

  limit
}

pub fn outline(slices: [Slice]) -> Text {
  (first, last) = (slices[0], slices[slices.size - 1])
  var points = line_along(slices, 1.0) + far_end(last) + line_along(slices, -1.0).reversed()
  if first.start == :tear { points.append(teeth_across(first.from.reversed())) }
  svg_path(points) + "Z"
}

// The part of a curl where the face shows.
pub fn curl_face(slices: [Slice]) -> Text {
  ribs = ribs_of(slices)
  raised_edge = List.filled_by(ribs.size, step => ribs[step].at(curl_edge(step)))
  svg_path(line_along(slices, 1.0) + far_end(slices[slices.size - 1]) + raised_edge.reversed())
    + "Z"
}

// At a seam, a piece reaches under the next, or a hairline would show between them.
fn far_end(last: Slice) -> List<Vector> {
  lap = last.to.forward() * 3.0
  match last.end {
    :flat => [last.to.at(0.98) + lap, last.to.at(-0.98) + lap]
    :crease => []
    :tear => teeth_across(last.to)
  }
}

// The two lines that are ruled along the face of the paper.
pub fn rules(slices: [Slice]) -> Text {
  whole = slices.filter(slice => slice.start != :tear and slice.end != :tear)
  svg_path(line_along(whole, 0.88)) + svg_path(line_along(whole, -0.88))
}

// The edges that cast a shadow, which leaves out the seams between pieces.
pub fn free_edges(slices: [Slice]) -> Text {
  first = slices.first() else return ""
  last = slices[slices.size - 1]
  var edges = ""
  for share in [1.0, -1.0] {
    var points = line_along(slices, share)
    if first.start != :flat { points.insert(0, first.from.at(-share)) }
    if last.end == :tear { points.push(last.to.at(-share)) }
    edges.add(svg_path(points))
  }

  edges
}

// The teeth bite into the paper, so a torn end covers nothing that a square one wouldn't.
fn teeth_across(rib: Rib) -> List<Vector> {
  bite = (rib.left - rib.right).quarter_turn_left() * 0.09
  List.filled_by(2 * teeth, i => rib.at(1.0 - F64(i) / F64(teeth)) + bite * F64(i % 2))
}

fn ribs_of(slices: [Slice]) -> List<Rib> {
  first = slices.first() else return []
  [first.from] + slices.map(slice => slice.to)
}

pub fn line_along(slices: [Slice], share: F64) -> List<Vector> {
  ribs_of(slices).map(rib => rib.at(share))
}

pub fn svg_path(points: [Vector]) -> Text {
  if points.is_empty() { return "" }
  "M" + points.map(point => "{point.x.to_fixed(1)},{point.y.to_fixed(1)}").join(" ")
}
