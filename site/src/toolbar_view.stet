// The buttons above the poster.
import icons { Icon }
import widgets/menus { Menu, MenuItem }
import ./patterns { Pattern }
import ./studio

pub view Toolbar() {
  <div class="toolbar">
    <button disabled={studio.poster.strokes.is_empty()} on.click={studio.clear_tape()}>
      <Icon name={icons.eraser}/>"Clear tape"
    </button>
    <Menu>
      view label() { <Icon name={icons.wand_sparkles}/>"Draw for me" }
      for pattern in Pattern.all {
        <MenuItem on.click={studio.use_pattern(pattern)}>{pattern.label}</MenuItem>
      }
    </Menu>
  </div>
}
