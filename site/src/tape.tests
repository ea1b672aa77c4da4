import ./poster { Strip }
import ./strokes { arc, is_near, scribbled_poster, through }

// The sides that show, from one end of the tape to the other.
fn sides(corners: [(Int, Int)]) -> Text {
  var seen = List<Text>()
  for slice in lay(through(corners), 60.0) {
    name = match slice.side {
      :face => "face"
      :back => "back"
      :curl(_) => "curl"
    }

    if seen.last() != name { seen.push(name) }
  }

  seen.join(" ")
}

test "a straight stroke is face up, as wide as the tape, and torn at both ends" {
  tape = lay(through([(0, 100), (301, 100)]), 60.0)
  (first, last) = (tape[0], tape[tape.size - 1])
  expect tape.all(slice => slice.side == :face)
  expect first.start == :tear and last.end == :tear
  expect is_near(first.from.left, 0, 70) and is_near(last.to.right, 300, 130)
}

test "a right angle is folded along its diagonal" {
  tape = lay(through([(0, 100), (300, 100), (300, 300)]), 60.0)
  [folded] = tape.filter(slice => slice.end == :crease) else panic("expected one fold")
  expect is_near(folded.to.left, 270, 70) and is_near(folded.to.right, 330, 130)
}

test "each fold turns the paper over" {
  expect sides([(0, 0), (300, 0), (300, 200)]) == "face back"
  expect sides([(0, 0), (300, 0), (300, 200), (600, 200)]) == "face back face"
}

test "a long leg shows its back, and then curls face up" {
  expect sides([(0, 0), (300, 0), (300, 600), (500, 600)]) == "face back curl face back"
}

test "ribs are further apart on a bend" {
  gap = gap_between_ribs(lay(arc(70.0, 270), 60.0)[20])
  expect 5.6 < gap < 6.0
  expect gap_between_ribs(lay(through([(0, 0), (300, 0)]), 60.0)[20]).is_near(5.0, 0.001)
}

fn gap_between_ribs(slice: Slice) -> F64 { (slice.to.at(0.0) - slice.from.at(0.0)).length() }

test "any scribble makes one unbroken strip, which turns over at each crease" (points: [(u8, u8)]) {
  tape = lay(through(points.map(((x, y)) => (Int(x) * 3, Int(y) * 3))), 60.0)
  for i in 1..tape.size {
    (before, after) = (tape[i - 1], tape[i])
    expect before.end == after.start and after.start != :tear
    if after.start == :crease {
      expect after.from == before.to.reversed()
      expect (before.side, after.side) is (:face, :back) | (:back, :face)
    } else {
      expect after.from == before.to
    }
  }
}

// The last leg may still gain a curl or a corner, which is why its newest slices are left out.
test "drawing on doesn't move the tape that's well behind the pen" (points: [(u8, u8); 8]) {
  stroke = through(points.map(((x, y)) => (Int(x) * 3, Int(y) * 3)))
  (before, after) = (lay(stroke[..6], 60.0), lay(stroke, 60.0))
  settled = max(before.size - 80, 0)
  expect before[..settled] == after[..settled]
}

// The proofs about moving along cover a new stroke, so this is what they rest on within a stroke.
test "drawing on along a curve doesn't move earlier tape, whatever its width" (seed: u64) {
  poster = scribbled_poster(seed)
  stroke = poster.strokes[0]
  whole = Strip { stroke }.slices(poster.tape_width)
  for drawn in 2..stroke.size by 7 {
    early = Strip { stroke: stroke[..drawn] }.slices(poster.tape_width)
    settled = max(early.size - 80, 0)
    expect early[..settled] == whole[..settled]
  }
}
