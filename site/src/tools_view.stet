// The tools, and the buttons for the selected strip.
import icons { Icon }
import ./selection
import ./studio
import ./tools { Tool }

table icon_of(tool: Tool) -> icons.Drawing {
  :draw => icons.pencil
  :move => icons.move
  :bend => icons.spline
  :cut  => icons.scissors
}

pub view Tools() {
  <div class="tools">
    <div class="segmented" role="group" aria-label="Tool">
      for tool in Tool.all {
        <button aria-pressed={tool == tools.tool} on.click={tools.choose(tool)}>
          <Icon name={icon_of(tool)}/>{tool.label}
        </button>
      }
    </div>
    <StripChooser/>
  </div>
}

view StripChooser() {
  live count = studio.poster.strokes.size
  live is_idle = tools.tool == :draw or @count == 0

  <div class="strip-chooser" role="group" aria-label="Selected strip">
    <button
      class="ghost icon"
      aria-label="Previous strip"
      data-tip="Previous strip"
      disabled={@is_idle}
      on.click={tools.select_neighbor(false)}
    >
      <Icon name={icons.chevron_left}/>
    </button>
    <p id="selected" role="status">
      if selection.strip is some(place) {
        "Strip {place + 1} of {@count}"
      } else {
        <span class="muted">{@count.with_noun("strip", "strips")}</span>
      }
    </p>
    <button
      class="ghost icon"
      aria-label="Next strip"
      data-tip="Next strip"
      disabled={@is_idle}
      on.click={tools.select_neighbor(true)}
    >
      <Icon name={icons.chevron_right}/>
    </button>
  </div>
}
