// The poster itself, which is also what people draw on.
import ./aids_view { Aids }
import ./ink_view { Ink }
import ./paper_view { PaperPiece }
import ./pen
import ./printer_view { Printer }
import ./quad { Bounds }
import ./replay
import ./scene
import ./studio
import ./themes { Theme }
import ./tools

const tile_size = 75

pub view Sheet() {
  live sheet = studio.poster.sheet()
  live theme = studio.poster.theme

  <svg
    id="poster"
    viewBox="0 0 {@sheet.right} {@sheet.bottom}"
    width={@sheet.right}
    height={@sheet.bottom}
    role="img"
    aria-label="The poster"
    on.pointerdown={tools.press(event)}
    on.pointermove={tools.move(event)}
    on.pointerup={tools.lift(event)}
    on.pointercancel={tools.finish(event)}
    on.lostpointercapture={tools.finish(event)}
  >
    <Tiles sheet={@sheet} theme={@theme}/>
    for piece in scene.pieces {
      <PaperPiece piece={piece} theme={@theme}/>
    }
    <Ink theme={@theme}/>
    if replay.play.running or studio.poster.is_worth_laying(pen.stroke) { <Printer/> }
  </svg>
  if tools.tool != :draw { <Aids sheet={@sheet}/> }
  if scene.tape.is_empty() and studio.strips.is_empty() {
    <p class="invitation">
      if tools.tool == :draw {
        "Drag here to pull out some tape"
      } else {
        "Choose Draw to pull out some tape"
      }
    </p>
  }
}

// The tape lies on a tiled kitchen counter.
view Tiles(sheet: Bounds, theme: Theme) {
  <rect width={sheet.right} height={sheet.bottom} fill={theme.ground}/>
  <g stroke="#fff" stroke-opacity="0.09" stroke-width="2">
    for x in tile_size..sheet.right by tile_size { <path d="M{x},0V{sheet.bottom}"/> }
    for y in tile_size..sheet.bottom by tile_size { <path d="M0,{y}H{sheet.right}"/> }
  </g>
}
