// A little kitchen printer, which rides at the end of the tape while that's being fed out.
import ./scene

pub view Printer() {
  if scene.tape.last() is some(last) {
    at = last.to.at(0.0)
    <g
      class="print-head"
      transform="translate({at.x} {at.y}) rotate({last.to.forward().degrees()}) scale({scene.width / 60.0})"
    >
      <rect x="-8" y="-46" width="66" height="92" rx="14" fill-opacity="0.18"/>
      <rect x="-6" y="-42" width="60" height="84" rx="10" fill="#34302e" stroke="#8b8480"/>
      <rect x="13" y="-35" width="34" height="70" rx="7" fill="#4c4744"/>
      <rect x="-6" y="-33" width="5" height="66" fill="#0c0b0a"/>
      <circle cx="6" cy="-32" r="3" fill="#6dff9a"/>
      <path d="M24,-18v36M30,-18v36M36,-18v36" stroke="#34302e" stroke-width="2"/>
    </g>
  }
}
