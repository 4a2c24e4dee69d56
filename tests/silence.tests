import captions { Captioner, Settings }
import ./helpers { after_final, after_partial, after_waiting, showing }

test "finished captions scroll away in a silence, and the next words start a fresh line" {
  var captioner = Captioner(Settings { line_width: 7 })
  _ = after_final(edit captioner, "one two end", 0s)
  expect after_waiting(edit captioner, 5s - 1us) == "one two / end"
  expect after_waiting(edit captioner, 5s) == "end"
  expect after_waiting(edit captioner, 5.2s) == ""
  expect captioner.add_final(helpers.script("hi"), 9s).lines.map(line => line.number) == [2]
}

test "clearing never cuts the reading time short" {
  var captioner = Captioner(Settings { line_width: 7, clear_after: 0s })
  expect after_final(edit captioner, "hi", 0s) == "hi"
  expect after_waiting(edit captioner, 2s - 1us) == "hi"
  expect after_waiting(edit captioner, 2s) == ""
}

test "an unfinished utterance stays up" {
  var captioner = showing("and then")
  expect after_waiting(edit captioner, 1h) == "~and ~then"
}

test "the silence counts from the last final result that had words" {
  var captioner = showing("and then")
  expect after_final(edit captioner, "and then", 10s) == "and then"
  expect after_final(edit captioner, "", 14s) == "and then"
  expect after_waiting(edit captioner, 15s) == ""
}

test "captions stay up while new words are being held back" {
  var captioner = Captioner(Settings { line_width: 40 })
  _ = after_final(edit captioner, "Well.", 0s)
  expect after_partial(edit captioner, "now", 5s) == "Well."
}

test "clearing can be turned off" {
  var captioner = Captioner(Settings { line_width: 7, clear_after: none })
  _ = after_final(edit captioner, "hi", 0s)
  expect after_waiting(edit captioner, 1h) == "hi"
}
