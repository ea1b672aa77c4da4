// The aids to rearranging. They're a picture of their own, over the poster's, so a download can't
// have them.
import ./marks { inked_area }
import ./paper
import ./poster { Point, Strip }
import ./quad { Bounds }
import ./scene
import ./selection
import ./studio

// A marker keeps this far inside the sheet, so that it shows even if its strip starts outside.
const marker_margin = 40.0

pub view Aids(sheet: Bounds) {
  <svg id="aids" viewBox="0 0 {sheet.right} {sheet.bottom}" aria-hidden="true">
    if scene.strips.get(selection.strip else -1) is some(strip) {
      <Outline strip={strip} sheet={sheet}/>
    }
    for place, strip in scene.strips key place {
      if place != selection.strip {
        <Marker stroke={strip.stroke} place={place} sheet={sheet}/>
      }
    }

    // The selected strip's marker comes last, so that no other hides it.
    if selection.strip is some(place) and scene.strips.get(place) is some(strip) {
      <Marker stroke={strip.stroke} place={place} sheet={sheet}/>
    }
  </svg>
}

// It shows through any paper that's over the strip, so it's masked wherever that has print.
view Outline(strip: Strip, sheet: Bounds) {
  live pieces = paper.pieces(strip.slices(studio.poster.tape_width), [])
  live edges = @pieces.map(piece => paper.free_edges(piece.slices)).join("")

  <mask id="unprinted" maskUnits="userSpaceOnUse">
    <rect width={sheet.right} height={sheet.bottom} fill="#fff"/>
    for ticket in scene.printout.tickets {
      <path d={inked_area(ticket, scene.tape, studio.poster.has_small_print)} fill="#000"/>
    }
  </mask>
  <g class="outline" mask="url(#unprinted)"><path d={@edges}/><path d={@edges}/></g>
}

// It stands beside the strip's start, where it hides none of that strip's words.
view Marker(stroke: [Point], place: Int, sheet: Bounds) {
  start = stroke.first()?.vector() else return
  ahead = stroke.first_where(point => (point.vector() - start).length() >= scene.width / 2.0)
  heading = ((ahead else stroke[stroke.size - 1]).vector() - start).unit()
  beside = start + heading.quarter_turn_left() * (scene.width / 2.0 + 12.0)
  x = beside.x.clamp(marker_margin, F64(sheet.right) - marker_margin)
  y = beside.y.clamp(marker_margin, F64(sheet.bottom) - marker_margin)

  <g
    class="marker"
    class.selected={place == selection.strip}
    transform="translate({x.to_fixed(0)} {y.to_fixed(0)})"
  >
    <g>
      <path
        d="M9,-15.6A18,18 0 1 0 9,15.6L36,0Z"
        transform="rotate({heading.degrees().to_fixed(0)})"
      />
      <text y="0.35em">"{place + 1}"</text>
    </g>
  </g>
}
