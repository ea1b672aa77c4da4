// The tools, and the buttons for the selected strip.
import icons { Icon }
import ./commands
import ./selection
import ./studio
import ./tools { Tool }

table icon_of(tool: Tool) -> icons.Drawing {
  :draw => icons.pencil
  :move => icons.move
  :bend => icons.spline
  :cut  => icons.scissors
}

pub view Tools() {
  <div class="tools">
    <div class="segmented" role="group" aria-label="Tool">
      for tool in Tool.all {
        <button aria-pressed={tool == tools.tool} on.click={tools.choose(tool)}>
          <Icon name={icon_of(tool)}/>{tool.label}
        </button>
      }
    </div>
    <StripChooser/>
    <StripButtons/>
  </div>
}

view StripChooser() {
  live count = studio.strips.size
  live is_idle = tools.tool == :draw or @count == 0

  <div class="strip-chooser" role="group" aria-label="Selected strip">
    <button
      class="ghost icon"
      aria-label="Previous strip"
      data-tip="Previous strip"
      disabled={@is_idle}
      on.click={tools.select_neighbor(false)}
    >
      <Icon name={icons.chevron_left}/>
    </button>
    <p id="selected" role="status">
      if selection.strip is some(place) {
        "Strip {place + 1} of {@count}"
      } else {
        <span class="muted">{@count.with_noun("strip", "strips")}</span>
      }
    </p>
    <button
      class="ghost icon"
      aria-label="Next strip"
      data-tip="Next strip"
      disabled={@is_idle}
      on.click={tools.select_neighbor(true)}
    >
      <Icon name={icons.chevron_right}/>
    </button>
  </div>
}

view StripButtons() {
  live is_idle = selection.strip is none

  <div class="strip-buttons" role="group" aria-label="Change the selected strip">
    <button class="ghost" disabled={@is_idle} on.click={commands.reverse_strip()}>
      <Icon name={icons.arrow_left_right}/>"Reverse"
    </button>
    <button
      class="ghost"
      disabled={@is_idle or selection.strip == 0}
      on.click={commands.reorder_strip(-1)}
    >
      <Icon name={icons.arrow_down_to_line}/>"Earlier"
    </button>
    <button
      class="ghost"
      disabled={@is_idle or selection.strip == studio.strips.size - 1}
      on.click={commands.reorder_strip(1)}
    >
      <Icon name={icons.arrow_up_to_line}/>"Later"
    </button>
    <button
      class="ghost"
      aria-pressed={studio.is_selected_tucked}
      disabled={@is_idle}
      on.click={commands.switch_tuck()}
    >
      <Icon name={icons.send_to_back}/>"Tuck under"
    </button>
    <button class="ghost" disabled={@is_idle} on.click={commands.remove_strip()}>
      <Icon name={icons.trash_2}/>"Remove"
    </button>
  </div>
}
