// The strip that's being worked on. It's no part of the poster, so it's neither saved nor undone.

// Its place in the reading order, counted from 0.
pub var strip: Int? = none

pub fn set(place: Int?) { @strip = place }
pub fn clear() { set(none) }
