// Partial results, and how their words are held back.

import captions { Settings, TimeWentBack }
import ../support/run { standard, untimed }

test "a guess shows once it has held still, and is provisional until the final result" {
  var run = untimed(Settings { line_width: 40 })
  expect run.partial(0s, "good") == ""
  expect run.partial(299ms, "good morning") == ""
  expect run.screen_at(300ms) == "~good"
  expect run.captioner.transcript.is_empty()
  expect run.final_result(400ms, "good morning all") == "good morning all"
}

test "a guess that's soon changed or taken back is never seen" {
  var run = untimed(Settings { line_width: 40 })
  expect run.partial(0s, "wreck a") == ""
  expect run.partial(200ms, "recognize") == ""
  expect run.screen_at(499ms) == ""
  expect run.screen_at(500ms) == "~recognize"
}

test "a change of style doesn't hold a word back, but a change of speaker does" {
  var run = untimed(Settings { line_width: 40 })
  run.partial(0s, "ready yes")
  run.partial(200ms, "Ready? Ben: yes")
  expect run.screen_at(300ms) == "~Ready?"
  expect run.screen_at(500ms) == "~Ready? / Ben: ~yes"
}

test "a word that never settles only holds up the others until max_hold_time" {
  var run = untimed(Settings { line_width: 40 })
  for n in 0..10 { expect run.partial(n * 100ms, "guess{n} again") == "" }

  expect run.partial(1s, "guess10 again") == "~guess10 ~again"
}

test "the lag counts from when a word was first heard, however it's been revised" {
  var run = untimed(Settings { line_width: 3, max_lines: 1 })
  run.final_result(0s, "one")
  run.partial(100ms, "to go")
  run.partial(500ms, "two go")
  run.final_result(1s, "um two go")
  expect run.view.lag == 900ms and run.view.waiting_words == 3
}

test "words that have scrolled off aren't shown again" {
  var run = untimed(Settings { line_width: 7, max_lines: 1, hold_time: 0s })
  expect run.partial(0s, "one two three") == "~one ~two"
  expect run.screen_at(2s) == "~three"
  expect run.partial(3s, "") == "~three"
  expect run.final_result(9s, "won two three") == "three"
  expect run.captioner.transcript_text() == "Ana: won two three\n"
}

test "a new utterance isn't mistaken for a revision of the last" {
  var run = untimed(Settings { line_width: 40, hold_time: 0s })
  run.partial(0s, "thank you")
  run.final_result(1s, "thank you")
  expect run.partial(2s, "thank you") == "thank you ~thank ~you"
}

test "a partial result leaves the waiting words of a finished utterance alone" {
  var run = untimed(Settings { line_width: 7, max_lines: 1 })
  run.final_result(0s, "seventy one")
  run.partial(1s, "to")
  run.partial(1.5s, "two")
  expect run.screen_at(2s) == "one ~two"
}

test "a word that the final result repairs too late is outdated" {
  var run = untimed(Settings { line_width: 7, hold_time: 0s })
  expect run.partial(0s, "one too three") == "~one ~too / ~three"
  expect run.final_result(1s, "one twelve three") == "one #too / three"
  expect run.captioner.transcript_text() == "Ana: one twelve three\n"
}

test "rewritten words that have scrolled off use up no new ones" {
  var run = untimed(Settings { line_width: 11, max_lines: 1, hold_time: 0s })
  run.partial(0s, "twenty five dollars")
  expect run.screen_at(2s) == "~dollars"
  expect run.partial(3s, "$25") == "~dollars"
  expect run.final_result(4s, "$25 for that one") == "#dollars for"
  expect run.screen_at(6s) == "that one"
}

test "words that a result only stops short of use up as many new ones, and no more" {
  var run = untimed(Settings { line_width: 11, max_lines: 1, hold_time: 0s })
  run.partial(0s, "twenty five dollars")
  expect run.screen_at(2s) == "~dollars"
  expect run.partial(3s, "twenty") == "~dollars"
  expect run.final_result(4s, "twenty for that one") == "#dollars one"
}

test "a partial result whose time goes back is refused, and the guess before it stands" {
  var run = untimed(standard)
  run.partial(1s, "good morning")
  expect run.partial(0.9s, "good evening") fails TimeWentBack { now: 0.9s, latest: 1s }
  expect "{TimeWentBack { now: 0.9s, latest: 1s }}" == "the time went back from 1s to 900ms"
  expect run.screen_at(1.3s) == "~good ~morning"
}
