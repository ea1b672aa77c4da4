import ./eye { corners_in }
import ./printing { printout_of, tape_through }
import ./small_print { barcode, heading_glyphs }
import ./strokes { arc }
import ./tape { lay }

const leftward: List<(Int, Int)> = [(900, 300), (100, 300)]

fn upright_tickets(text: Str, strokes: [List<(Int, Int)>]) -> List<Ticket> {
  printout_of(text, tape_through(strokes), is_upright: true).tickets
}

fn turned(text: Str, strokes: [List<(Int, Int)>]) -> List<Bool> {
  upright_tickets(text, strokes).map(ticket => ticket.words[0].is_turned)
}

// On leftward tape, the Hebrew letters are upright and the others aren't.
test "more than half of the letters have to be upside down, however wide they are" {
  expect turned("abc תה\nab תה\n寿司 תה\nabc א ב", [leftward]) == [true, false, false, true]
}

test "letters in the queue don't count" {
  expect turned("ab {"א".repeat(60)}", [leftward]) == [true]
}

// These strokes head at 90°, 99°, 101°, 259°, 261° and 270°.
test "tape that's within ten degrees of vertical is left alone" {
  ends = [(600, 800), (545, 800), (532, 800), (532, 100), (545, 100), (600, 100)]
  expect ends.flat_map(end => turned("soup", [[(600, 450), end]]))
    == [false, false, true, true, false, false]
}

// This is what the rule asks for, and README.md gives it as a limit.
test "on a tight bend, a short ticket can be upside down whether or not it's turned" {
  tape = lay(arc(70.0, 270)[18..], 60.0)
  is_upright = each(false, true)
  word = printout_of("I", tape, is_upright: is_upright).printed()[0]
  expect word.is_turned == is_upright and glyphs(word, tape)[0].is_upside_down()
}

test "a fold, a crossing, a strip's end or the sheet's edge holds back only the ticket it's in" {
  strokes: List<List<(Int, Int)>> = each(
    [[(1100, 100), (700, 100), (700, 300), (100, 300)]],
    [leftward, [(520, 255), (520, 345)]],
    [[(900, 100), (550, 100)], leftward],
    [[(1150, 140), (720, 0), (100, 200)]],
  )
  expect turned("pie\ntwo eggs on rye\ntea", strokes) == [true, false, true]
}

test "as a ticket grows and turns back, the one before it stays put" {
  text = "two fried eggs\nhot tea with lemon"
  short: List<(Int, Int)> = [(900, 300), (480, 300)]
  (early, grown) = (upright_tickets(text, [short]), upright_tickets(text, [leftward]))
  broken = upright_tickets(text, [short, [(900, 500), (100, 500)]])
  expect early[0].words[0].is_turned and grown[0] == early[0] and broken[0] == early[0]
  expect early[1].words[0].start < grown[1].words[0].start and not broken[1].words[0].is_turned
}

// Either way, the tape can be read from x = 109 to 891, and the words take y from 288 to 312.
test "a turned ticket keeps its small print, upright and on its paper, however short it is" {
  (text, stroke) = each(
    ("two eggs on rye", leftward),
    ("I", leftward),
    ("תה with lemon", leftward),
    ("תה חם מאוד", leftward.reversed()),
    ("א", leftward.reversed()),
    ("2 כוסות", leftward.reversed()),
  )
  (ticket, tape) = (upright_tickets(text, [stroke])[0], tape_through([stroke]))
  expect ticket.words[0].is_turned

  heading = heading_glyphs(ticket, tape).sorted_by(it => it.middle.x.to_int_clamped())
  expect heading.map(it => it.letter).join("") == "TABLE 8 * DINE IN * 12:03"
  expect heading.all(it => it.transform().ends_with(" 280.8) rotate(0.0)"))
  expect heading.all(it => 112.0 < it.middle.x < 888.0)

  bars = corners_in(barcode(ticket, tape))
  expect not bars.is_empty() and bars.all(it => it.y > 312.0 and 109.0 < it.x < 891.0)
}

test "a turned ticket's small print stays off the next ticket's paper" {
  tickets = upright_tickets("{"o".repeat(each(1..12))}\ntea", [leftward])
  tape = tape_through([leftward])
  marks =
    heading_glyphs(tickets[0], tape).map(it => it.middle) + corners_in(barcode(tickets[0], tape))
  expect marks.all(it => tape[tickets[1].start].from.left.x < it.x < 891.0)
}
