import ./geometry { Vector }
import ./layout { compose }
import ./poster { Poster }
import ./strokes { through }
import ./tape { lay }
import ./tickets { tickets_of }
import ./words { letters_of, split }

const leftward = through([(900, 300), (100, 300)])

fn upright_tickets(text: Str, strokes: [List<Vector>]) -> List<Ticket> {
  tape = strokes.flat_map(stroke => lay(stroke, 60.0))
  layout = compose(split(letters_of(text)), tape, Poster {}.sheet())
  tickets_of(layout).map(ticket => turn_upright(ticket, tape, layout.room))
}

fn turned(text: Str, strokes: [List<Vector>]) -> List<Bool> {
  upright_tickets(text, strokes).map(ticket => ticket.words[0].is_turned)
}

// On leftward tape, the Hebrew letters are upright and the others aren't.
test "more than half of the letters have to be upside down, however wide they are" {
  expect turned("abc תה\nab תה\n🥧🥧 תה\nabc א ב", [leftward]) == [true, false, false, true]
}

test "letters in the queue don't count" {
  expect turned("ab {"א".repeat(60)}", [leftward]) == [true]
}

// These strokes head at 90°, 99°, 101°, 259°, 261° and 270°.
test "tape that's within ten degrees of vertical is left alone" {
  ends = [(600, 800), (545, 800), (532, 800), (532, 100), (545, 100), (600, 100)]
  expect ends.flat_map(end => turned("soup", [through([(600, 450), end])]))
    == [false, false, true, true, false, false]
}

test "a fold, a crossing, a strip's end or the sheet's edge holds back only the ticket it's in" {
  strokes: List<List<Vector>> = each(
    [through([(1100, 100), (700, 100), (700, 300), (100, 300)])],
    [leftward, through([(520, 255), (520, 345)])],
    [through([(900, 100), (550, 100)]), leftward],
    [through([(1150, 140), (720, 0), (100, 200)])],
  )
  expect turned("pie\ntwo eggs on rye\ntea", strokes) == [true, false, true]
}

test "as a ticket grows and turns back, the one before it stays put" {
  text = "two fried eggs\nhot tea with lemon"
  short = through([(900, 300), (480, 300)])
  (early, grown) = (upright_tickets(text, [short]), upright_tickets(text, [leftward]))
  broken = upright_tickets(text, [short, through([(900, 500), (100, 500)])])
  expect early[0].words[0].is_turned and grown[0] == early[0] and broken[0] == early[0]
  expect early[1].words[0].start < grown[1].words[0].start and not broken[1].words[0].is_turned
}
