import ./keys
import ./replay
import ./sheet_view { Sheet }
import ./toolbar_view { Toolbar }
import ./words_view { Queue, WordsField }

task greet { replay.autoplay() }

view Page() {
  <main class="studio dark" on.keydown={keys.press(event)}>
    <header class="masthead">
      <h1>"The Endless " <span>"Order Ticket"</span></h1>
      <p>
        "Draw, and your words spill out on printer tape. Turn sharply to fold it. Loop over a word, and it moves along."
      </p>
    </header>
    <WordsField/>
    <div class="bench">
      <Toolbar/>
      <div class="stage"><Sheet/></div>
    </div>
    <Queue/>
  </main>
}
