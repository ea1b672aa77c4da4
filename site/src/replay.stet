// Feeds the poster's tape out again from the start. This changes only how much of it is shown.
import ./poster { Strip }
import ./selection
import ./studio

const milliseconds = 3500.0

var share_shown = 1.0

pub live strips = first_part(studio.strips, @share_shown)

pub action play() {
  restart if running

  selection.drop_drag()
  @share_shown = 0.0
  start = await Window.next_frame()
  while @share_shown < 1.0 {
    now = await Window.next_frame()
    @share_shown = min((now - start) / milliseconds, 1.0)
  }
}

// For a replay that nobody asked for.
pub fn autoplay() {
  if not Window.matches_media("(prefers-reduced-motion: reduce)") { play() }
}

pub fn finish() {
  play.stop()
  @share_shown = 1.0
}

fn first_part(whole: [Strip], share: F64) -> List<Strip> {
  var points_left = (F64(whole.sum(strip => strip.stroke.size)) * share).to_int_clamped()
  var part = List<Strip>()
  for strip in whole {
    if points_left <= 0 { break }
    part.push(Strip { ..strip, stroke: strip.stroke[..min(points_left, strip.stroke.size)] })
    points_left -= strip.stroke.size
  }

  part
}
