// The queue of words that aren't printed yet.
import icons { Icon }
import ./direction { Direction }
import ./queue { directions_in_field, join, join_after_first, passages }
import ./scene
import ./studio
import ./words { Word }

// A word of more columns than this may be waiting even though there's plenty of blank tape.
const long_word = 16

pub view Queue() {
  live text = studio.poster.text
  live queue = scene.printout.queue
  live directions = directions_in_field(@text)
  live shown = passages(@queue, @directions)
  live printed = scene.printed.size
  live total = @printed + @queue.size

  <section class="printer" class.waiting={not @queue.is_empty()} aria-labelledby="queue-title">
    <header>
      <h2 id="queue-title"><Icon name={icons.printer}/>"Print queue"</h2>
      <p id="tally">"{@printed.with_commas()} of {@total.with_noun("word", "words")} printed"</p>
    </header>
    <div class="slip">
      if @queue.first() is some(next) {
        <p class="advice">{advice_for(next)}</p>
        <p id="queue" dir={dir_of(@shown[0].direction)} tabindex="0">
          for i, passage in @shown key @shown.size - i {
            <span dir={dir_of(passage.direction)}>
              if i == 0 {
                <mark>{next.text()}</mark>
                {join_after_first(passage.words)}
              } else {
                {join(passage.words)}
              }
              if i + 1 < @shown.size { "\n" }
            </span>
          }
        </p>
      } else if @total == 0 {
        <p class="advice">"There's nothing to print. Type or paste some words."</p>
      } else {
        <p class="advice"><strong>"Order up!"</strong>" Every word is on the tape."</p>
      }
    </div>
  </section>
}

table dir_of(direction: Direction) -> Literal {
  :left_to_right => "ltr"
  :right_to_left => "rtl"
}

fn advice_for(next: Word) -> Str {
  if next.columns() > long_word {
    return "Draw a long stretch, with no folds or crossings, to print:"
  }

  "Draw more tape, or make it narrower, to print:"
}
