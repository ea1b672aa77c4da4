import ./eye { is_filled }
import ./layout { compose }
import ./letters { letters_of }
import ./quad { Bounds }
import ./strokes { through }
import ./tape { lay }
import ./tickets { tickets_of }
import ./words { split }

const sheet = Bounds { left: 0, top: 0, right: 1000, bottom: 800 }

test "the inked area takes in the spaces, but not blank paper or the way to the next strip" {
  tape = lay(through([(100, 100), (251, 100)]), 60.0) + lay(through([(100, 300), (900, 300)]), 60.0)
  ticket = tickets_of(compose(split(letters_of("a tea to go")), tape, sheet))[0]
  points = through([(110, 100), (186, 100), (186, 128), (175, 200), (150, 300), (200, 300)])
  expect points.map(it => is_filled(it, inked_area(ticket, tape, true)))
    == [true, true, false, false, true, false]
}

test "the inked area leaves out small print that's turned off" {
  tape = lay(through([(100, 100), (900, 100)]), 60.0)
  ticket = tickets_of(compose(split(letters_of("pie")), tape, sheet))[0]
  is_on = each(false, true)
  expect is_filled(through([(270, 81)])[0], inked_area(ticket, tape, is_on)) == is_on
}
