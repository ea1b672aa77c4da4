// Paints what's printed on the paper.
import ./lettering { Glyph }
import ./marks { label, perforation, tag }
import ./scene
import ./small_print { barcode, heading_glyphs }
import ./studio
import ./themes { Theme }
import ./tickets { Ticket }

const typeface = "Menlo, 'DejaVu Sans Mono', Consolas, 'Liberation Mono', monospace"

pub view Ink(theme: Theme) {
  <g
    font-family={typeface}
    font-size={lettering.type_size(scene.width)}
    font-weight="bold"
    text-anchor="middle"
    text-rendering="geometricPrecision"
    fill={theme.ink}
  >
    // A word that moves gets a new key, and so is printed afresh.
    for i, printed in scene.printed key (i, printed.start, printed.is_turned) {
      <g class="word"><Glyphs glyphs={lettering.glyphs(printed, scene.tape)}/></g>
    }
    for ticket in scene.printout.tickets {
      <Stub ticket={ticket} theme={theme}/>
      if studio.poster.has_small_print { <SmallPrint ticket={ticket}/> }
    }
  </g>
}

view Glyphs(glyphs: [Glyph]) {
  for i, glyph in glyphs key i {
    <text transform={glyph.transform()} y="0.33em">{glyph.letter}</text>
  }
}

view Stub(ticket: Ticket, theme: Theme) {
  <g class="stub" fill={theme.stock_of(ticket.number).face} font-size="0.62em">
    <path
      d={perforation(ticket, scene.tape)}
      stroke={theme.ink}
      stroke-width="1.4"
      stroke-opacity="0.6"
      stroke-dasharray="3 3"
    />
    <path d={tag(ticket, scene.tape)} fill={theme.accent}/>
    <Glyphs glyphs={[label(ticket, scene.tape)]}/>
  </g>
}

view SmallPrint(ticket: Ticket) {
  <g class="small-print" font-size="0.31em" fill-opacity="0.62">
    <Glyphs glyphs={heading_glyphs(ticket, scene.tape)}/>
    <path d={barcode(ticket, scene.tape)}/>
  </g>
}
