// The buttons above the poster.
import icons { Icon }
import widgets/menus { Menu, MenuItem }
import ./commands
import ./download
import ./patterns { Pattern }
import ./replay
import ./studio
import ./undo

fn draw(pattern: Pattern) {
  commands.use_pattern(pattern)
  replay.autoplay()
}

pub view Toolbar() {
  <div class="toolbar">
    <button disabled={studio.strips.is_empty()} on.click={commands.clear_tape()}>
      <Icon name={icons.eraser}/>"Clear tape"
    </button>
    <Menu>
      view label() { <Icon name={icons.wand_sparkles}/>"Draw for me" }
      for pattern in Pattern.all {
        <MenuItem on.click={draw(pattern)}>{pattern.label}</MenuItem>
      }
    </Menu>
    <button class="ghost" disabled={studio.strips.is_empty()} on.click={replay.play()}>
      <Icon name={icons.play}/>"Replay"
    </button>
    <button class="ghost" disabled={not undo.can_undo} on.click={undo.press_button(:undo)}>
      <Icon name={icons.undo_2}/>"Undo"
    </button>
    <button class="ghost" disabled={not undo.can_redo} on.click={undo.press_button(:redo)}>
      <Icon name={icons.redo_2}/>"Redo"
    </button>
    <Menu class="primary end">
      view label() { <Icon name={icons.download}/>"Download" }
      <MenuItem on.click={download.save(:png)}>"PNG, for sharing"</MenuItem>
      <MenuItem on.click={download.save(:svg)}>"SVG, for printing or editing"</MenuItem>
    </Menu>
  </div>
}
