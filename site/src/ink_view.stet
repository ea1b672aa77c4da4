// Paints what's printed on the paper.
import ./lettering { Glyph }
import ./scene
import ./themes { Theme }

const typeface = "Menlo, 'DejaVu Sans Mono', Consolas, 'Liberation Mono', monospace"

pub view Ink(theme: Theme) {
  <g
    font-family={typeface}
    font-size={lettering.type_size(scene.width)}
    font-weight="bold"
    text-anchor="middle"
    fill={theme.ink}
  >
    // A word that moves gets a new key, and so is printed afresh.
    for printed in scene.layout.printed key printed.start {
      <g class="word"><Glyphs glyphs={lettering.glyphs(printed, scene.tape)}/></g>
    }
  </g>
}

view Glyphs(glyphs: [Glyph]) {
  for i, glyph in glyphs key i {
    <text transform={glyph.transform()} y="0.33em">{glyph.letter}</text>
  }
}
