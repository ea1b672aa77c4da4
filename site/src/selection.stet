// The strip that's being worked on. It's no part of the poster, so it's neither saved nor undone.
import ./geometry { Vector }
import ./poster { Stroke }

// A pointer that went down on the selected strip, at a place that's `along` its stroke. Once it has
// moved, `stroke` is what that will be if it's let go.
pub data Drag { pointer: Int, from: Vector, along: F64, stroke: Stroke? = none }

// Its place in the reading order, counted from 0.
pub var strip: Int? = none
pub var drag: Drag? = none

pub fn set(place: Int?) {
  @strip = place
  drop_drag()
}

pub fn clear() { set(none) }

pub fn set_drag(take latest: Drag) { @drag = latest }
pub fn drop_drag() { @drag = none }
