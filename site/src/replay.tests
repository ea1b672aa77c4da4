import test_tabs { css, open_tab, wait }
import ./gestures { draw, open_still, printed, queued }
import ./samples { Sample }

with test_tabs

const lunch = Sample.lunch.text.replace("\n", " ")

test "the tape feeds out as the page opens, and its words wait their turn in the queue" {
  tab = open_tab("/")
  tab.set_frame_rate(4)
  wait(2s)
  expect "{printed(tab)} {queued(tab)}" == lunch and tab.count(css(".print-head")) == 1
  wait(2s)
  expect printed(tab) == lunch and tab.count(css(".print-head")) == 0
}

test "touching the poster ends a replay, and loses no tape" {
  tab = open_still()
  tab.click("Replay")
  expect queued(tab) != ""
  draw(tab, [(600, 20)])
  expect printed(tab) == lunch
}
