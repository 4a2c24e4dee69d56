// Clearing the screen in a silence.

import captions { Settings }
import ../support/run { showing, untimed }

test "finished captions scroll away in a silence, and the next words start a fresh line" {
  var run = untimed(Settings { line_width: 7 })
  run.final_result(0s, "one two end")
  expect run.screen_at(5s - 1us) == "one two / end"
  expect run.screen_at(5s) == "end"
  expect run.screen_at(5.2s) == ""
  run.final_result(9s, "hi")
  expect run.view.lines.map(line => line.number) == [2]
}

test "clearing never cuts the reading time short" {
  var run = untimed(Settings { line_width: 7, clear_after: 0s })
  expect run.final_result(0s, "hi") == "hi"
  expect run.screen_at(2s - 1us) == "hi"
  expect run.screen_at(2s) == ""
}

test "an unfinished utterance stays up in a silence" {
  var run = showing("and then")
  expect run.screen_at(1h) == "~and ~then"
}

test "the silence counts from the last final result that had words" {
  var run = showing("and then")
  expect run.final_result(10s, "and then") == "and then"
  expect run.final_result(14s, "") == "and then"
  expect run.screen_at(15s) == ""
}

test "captions stay up while new words are being held back" {
  var run = untimed(Settings { line_width: 40 })
  run.final_result(0s, "Well.")
  expect run.partial(5s, "now") == "Well."
}

test "clearing can be turned off" {
  var run = untimed(Settings { line_width: 7, clear_after: none })
  run.final_result(0s, "hi")
  expect run.screen_at(1h) == "hi"
}
