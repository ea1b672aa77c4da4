// The field for the maker's words.
import ./commands
import ./samples { Sample }
import ./studio
import ./typing
import ./undo

pub view WordsField() {
  <section class="words">
    <header>
      <label for="words">"Your words"</label>
      <span class="muted">"Try"</span>
      for sample in Sample.all {
        <button class="small" on.click={commands.use_sample(sample)}>{sample.label}</button>
      }
    </header>
    <textarea
      id="words"
      dir="auto"
      spellcheck="false"
      placeholder="Paste a poem, a rant or the lunch order. Each line becomes a ticket."
      value={studio.poster.text}
      on.beforeinput={undo.take_over_command(event)}
      on.input={if not undo.is_command(event) { typing.type_text(value) }}
      on.blur={studio.end_burst()}
    ></textarea>
  </section>
}
