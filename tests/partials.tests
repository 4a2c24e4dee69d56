import captions { Captioner, Settings }
import ./helpers { after_final, after_partial, after_waiting, script }

test "a guess shows once it has held still, and is provisional until the final result" {
  var captioner = Captioner(Settings { line_width: 40 })
  expect after_partial(edit captioner, "good", 0s) == ""
  expect after_partial(edit captioner, "good morning", 299ms) == ""
  expect after_waiting(edit captioner, 300ms) == "~good"
  expect captioner.transcript.is_empty()
  expect after_final(edit captioner, "good morning all", 400ms) == "good morning all"
}

test "a guess that's soon changed or taken back is never seen" {
  var captioner = Captioner(Settings { line_width: 40 })
  expect after_partial(edit captioner, "wreck a", 0s) == ""
  expect after_partial(edit captioner, "recognize", 200ms) == ""
  expect after_waiting(edit captioner, 499ms) == ""
  expect after_waiting(edit captioner, 500ms) == "~recognize"
}

test "a change of style doesn't hold a word back, but a change of speaker does" {
  var captioner = Captioner(Settings { line_width: 40 })
  _ = after_partial(edit captioner, "ready yes", 0s)
  _ = after_partial(edit captioner, "Ready? Ben: yes", 200ms)
  expect after_waiting(edit captioner, 300ms) == "~Ready?"
  expect after_waiting(edit captioner, 500ms) == "~Ready? / Ben: ~yes"
}

test "a word that never settles only holds up the others until max_hold_time" {
  var captioner = Captioner(Settings { line_width: 40 })
  for n in 0..10 {
    expect after_partial(edit captioner, "guess{n} again", n * 100ms) == ""
  }

  expect after_partial(edit captioner, "guess10 again", 1s) == "~guess10 ~again"
}

test "the lag counts from when a word was first heard, however it's been revised" {
  var captioner = Captioner(Settings { line_width: 3, max_lines: 1 })
  _ = after_final(edit captioner, "one", 0s)
  _ = after_partial(edit captioner, "to go", 100ms)
  _ = after_partial(edit captioner, "two go", 500ms)
  view = captioner.add_final(script("um two go"), 1s)
  expect view.lag == 900ms and view.waiting_words == 3
}

test "words that have scrolled off aren't shown again" {
  var captioner = Captioner(Settings { line_width: 7, max_lines: 1, hold_time: 0s })
  expect after_partial(edit captioner, "one two three", 0s) == "~one ~two"
  expect after_waiting(edit captioner, 2s) == "~three"
  expect after_partial(edit captioner, "", 3s) == "~three"
  expect after_final(edit captioner, "won two three", 9s) == "three"
  expect captioner.transcript_text() == "Ana: won two three\n"
}

test "a new utterance isn't mistaken for a revision of the last" {
  var captioner = Captioner(Settings { line_width: 40, hold_time: 0s })
  _ = after_partial(edit captioner, "thank you", 0s)
  _ = after_final(edit captioner, "thank you", 1s)
  expect after_partial(edit captioner, "thank you", 2s) == "thank you ~thank ~you"
}

test "a partial result leaves the waiting words of a finished utterance alone" {
  var captioner = Captioner(Settings { line_width: 7, max_lines: 1 })
  _ = after_final(edit captioner, "seventy one", 0s)
  _ = after_partial(edit captioner, "to", 1s)
  _ = after_partial(edit captioner, "two", 1.5s)
  expect after_waiting(edit captioner, 2s) == "one ~two"
}

test "a word that the final result corrects too late is marked as outdated" {
  var captioner = Captioner(Settings { line_width: 7, hold_time: 0s })
  expect after_partial(edit captioner, "one too three", 0s) == "~one ~too / ~three"
  expect after_final(edit captioner, "one twelve three", 1s) == "one #too / three"
  expect captioner.transcript_text() == "Ana: one twelve three\n"
}

test "rewritten words that have scrolled off use up no new ones" {
  var captioner = Captioner(Settings { line_width: 11, max_lines: 1, hold_time: 0s })
  _ = after_partial(edit captioner, "twenty five dollars", 0s)
  expect after_waiting(edit captioner, 2s) == "~dollars"
  expect after_partial(edit captioner, "$25", 3s) == "~dollars"
  expect after_final(edit captioner, "$25 for that one", 4s) == "#dollars for"
  expect after_waiting(edit captioner, 6s) == "that one"
}

test "words that a result only stops short of use up as many new ones, and no more" {
  var captioner = Captioner(Settings { line_width: 11, max_lines: 1, hold_time: 0s })
  _ = after_partial(edit captioner, "twenty five dollars", 0s)
  expect after_waiting(edit captioner, 2s) == "~dollars"
  expect after_partial(edit captioner, "twenty", 3s) == "~dollars"
  expect after_final(edit captioner, "twenty for that one", 4s) == "#dollars one"
}
