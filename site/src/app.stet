import site
import widgets/toasts { ToastList }
import widgets/tooltips { Tooltips }
import ./keys
import ./queue_view { Queue }
import ./replay
import ./sheet_view { Sheet }
import ./studio
import ./style_view { StyleControls }
import ./toolbar_view { Toolbar }
import ./tools
import ./tools_view { Tools }
import ./words_view { WordsField }

// The opt-out in download.stet adds no script, so none reads the page's attributes.
const config = site.Config { permissions: [:script_reads(:by_opt_out, :only_text)] }

task greet { replay.autoplay() }

view Page() {
  <main class="studio dark" on.keydown={keys.press(event)}>
    <header class="masthead">
      <h1>"The Endless " <span>"Order Ticket"</span></h1>
      <p>
        "Draw, and your words spill out on printer tape. Turn sharply to fold it. Loop over a word, and it moves along."
      </p>
    </header>
    <WordsField/>
    <div class="bench">
      <Toolbar/>
      <Tools/>
      <div class="stage shape-{studio.poster.shape.name} tool-{tools.tool.name}"><Sheet/></div>
      <StyleControls/>
    </div>
    <Queue/>
    <ToastList/>
    <Tooltips/>
  </main>
}
