// Paints the paper. Like the rest of the poster, it has no CSS, so that it can be saved as it is.
import ./geometry { Vector }
import ./paper { Piece }
import ./themes { Stock, Theme }

// A soft shadow is built from ever wider strokes, which are much quicker to paint than a blur.
const shadow_layers = [(2.5, 0.2), (6.0, 0.08), (11.0, 0.06), (17.0, 0.045), (24.0, 0.03)]
const shade = "#2a1408"

pub view PaperPiece(piece: Piece, theme: Theme) {
  live stock = theme.stock_of(piece.ticket)
  live first = piece.slices[0]

  <g stroke-linejoin="round">
    <Shadow edges={paper.free_edges(piece.casting)}/>
    match @first.side {
      :face => {
        <path class="face" d={paper.outline(piece.slices)} fill={@stock.face}/>
        <path
          d={paper.rules(piece.slices)}
          fill="none"
          stroke={theme.accent}
          stroke-width="0.9"
          stroke-opacity="0.55"
        />
      }
      :back => <path class="back" d={paper.outline(piece.slices)} fill={@stock.back}/>
      :curl(_) => <Curl piece={piece} stock={@stock}/>
    }
    if @first.start == :crease { <Crease piece={piece}/> }
  </g>
}

view Shadow(edges: Str) {
  <g fill="none" stroke={shade}>
    for i, (width, opacity) in shadow_layers key i {
      <path
        d={edges}
        stroke-width={width}
        stroke-opacity={opacity}
        transform="translate({width / 8.0} {width / 4.0})"
      />
    }
  </g>
}

view Curl(piece: Piece, stock: Stock) {
  live whole = paper.outline(piece.slices)
  live face = paper.curl_face(piece.slices)
  live start = piece.slices[0].from.at(0.0)
  live end = piece.slices[piece.slices.size - 1].to.at(0.0)

  <path class="curl" d={@whole} fill={stock.back}/>
  <Shading slice={piece.start} outline={@whole} dark={@end} light={@start} depth={0.55}/>
  <path d={@face} fill={stock.face}/>
  <Shading slice={piece.start + 1} outline={@face} dark={@start} light={@end} depth={0.14}/>
}

// Paper darkens as it rolls over into a crease.
view Crease(piece: Piece) {
  live rib = piece.slices[0].from

  <g class="crease">
    <Shading
      slice={piece.start}
      outline={paper.outline(piece.slices)}
      dark={@rib.at(0.0)}
      light={@rib.at(0.0) + @rib.forward() * 12.0}
      depth={0.24}
    />
  </g>
}

// A gradient needs an id of its own, so each takes the number of a different slice.
view Shading(slice: Int, outline: Str, dark: Vector, light: Vector, depth: F64) {
  <linearGradient
    id="shading-{slice}"
    gradientUnits="userSpaceOnUse"
    x1={dark.x}
    y1={dark.y}
    x2={light.x}
    y2={light.y}
  >
    <stop offset="0" stop-color={shade} stop-opacity={depth}/>
    <stop offset="0.9" stop-color={shade} stop-opacity="0"/>
  </linearGradient>
  <path d={outline} fill="url(#shading-{slice})"/>
}
