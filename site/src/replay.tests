import test_tabs { css, open_tab, wait }
import ./gestures { draw, open_still, printed, queued }
import ./samples { Sample }
import ./strokes { stroke_through }

with test_tabs

const lunch = Sample.lunch.text.replace("\n", " ")

test "the tape feeds out as the page opens, and its words wait their turn in the queue" {
  tab = open_tab("/")
  tab.set_frame_rate(4)
  wait(2s)
  expect "{printed(tab)} {queued(tab)}" == lunch and tab.count(css(".print-head")) == 1
  wait(2s)
  expect printed(tab) == lunch and tab.count(css(".print-head")) == 0
}

test "touching the poster ends a replay, and loses no tape" {
  tab = open_still()
  tab.click("Replay")
  expect queued(tab) != ""
  draw(tab, [(600, 20)])
  expect printed(tab) == lunch
}

test "a tucked strip is fed out in its turn, under the one before it" {
  across = stroke_through([(100, 200), (150, 200), (200, 200)])
  down = stroke_through([(150, 150), (150, 250), (150, 350)])
  whole = [Strip { stroke: across }, Strip { stroke: down, is_tucked: true }]
  expect first_part(whole, 0.5) == [whole[0]]
  expect first_part(whole, 0.9) == [whole[0], Strip { stroke: down[..2], is_tucked: true }]
}
