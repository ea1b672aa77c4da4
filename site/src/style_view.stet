// The controls below the poster, which change how it looks.
import widgets/toasts
import ./commands
import ./fit
import ./poster { Shape, narrowest_tape, widest_tape }
import ./studio
import ./themes { Theme }

pub view StyleControls() {
  live poster = studio.poster

  <div class="style-controls">
    <div class="swatches" role="group" aria-label="Colors">
      for theme in Theme.all {
        <button
          aria-label={theme.label}
          data-tip={theme.label}
          aria-pressed={theme == @poster.theme}
          style.background-color={theme.ground}
          on.click={commands.set_theme(theme)}
        ></button>
      }
    </div>
    <div class="segmented" role="group" aria-label="Shape">
      for shape in Shape.all {
        <button aria-pressed={shape == @poster.shape} on.click={commands.set_shape(shape)}>
          {shape.label}
        </button>
      }
    </div>
    <WidthControls/>
    <Switch
      label="Small print"
      is_on={@poster.has_small_print}
      on.toggle={commands.show_small_print(value)}
    />
    <Switch
      label="Upright tickets"
      is_on={@poster.has_upright_tickets}
      on.toggle={commands.turn_tickets_upright(value)}
    />
  </div>
}

view WidthControls() {
  <div class="width">
    <label for="width">"Tape width"</label>
    <input
      id="width"
      type="range"
      min={narrowest_tape}
      max={widest_tape}
      value={studio.poster.tape_width}
      on.input={commands.slide_width(value)}
      on.change={studio.end_burst()}
    />
    <button
      class="small"
      data-tip="Choose the widest tape that holds every word"
      disabled={studio.strips.is_empty() or studio.poster.text.is_blank()}
      on.click={fit_words()}
    >
      "Fit words"
    </button>
  </div>
}

fn fit_words() {
  if fit.widest_that_fits(studio.poster) is some(width) {
    commands.set_width(width)
  } else {
    toasts.show("No width holds every word. Draw more tape, or cut some words.", kind: :warning)
  }
}

view Switch(label: Str, is_on: Bool, on.toggle: Bool) {
  <label>
    <input type="checkbox" role="switch" checked={is_on} on.change={on.toggle(checked)}/>{label}
  </label>
}
