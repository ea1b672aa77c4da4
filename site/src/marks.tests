import ./eye { is_filled }
import ./printing { printout_of, tape_through }
import ./strokes { through }

test "the inked area takes in the spaces, but not blank paper or the way to the next strip" {
  tape = tape_through([[(100, 100), (251, 100)], [(100, 300), (900, 300)]])
  ticket = printout_of("a tea to go", tape).tickets[0]
  points = through([(110, 100), (186, 100), (186, 128), (175, 200), (150, 300), (200, 300)])
  expect points.map(it => is_filled(it, inked_area(ticket, tape, true)))
    == [true, true, false, false, true, false]
}

test "the inked area leaves out small print that's turned off" {
  tape = tape_through([[(100, 100), (900, 100)]])
  ticket = printout_of("pie", tape).tickets[0]
  is_on = each(false, true)
  expect is_filled(through([(270, 81)])[0], inked_area(ticket, tape, is_on)) == is_on
}
