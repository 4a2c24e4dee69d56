// Final results and the transcript.

import captions { Captioner, Settings, TimeWentBack, Utterance }
import ../support/run { Run, standard, untimed }

test "a final result shows at once, and the same speaker carries on along the line" {
  var run = untimed(Settings { line_width: 20 })
  expect run.final_result(0s, "Good morning.") == "Good morning."
  expect run.final_result(1s, "Ready? Ben: Yes.") == "Good morning. Ready? / Ben: Yes."
}

test "a burst of words waits for each line to be read, and the lag says how long" {
  var run = untimed(Settings { line_width: 7 })
  expect run.final_result(1s, "one two three four five") == "one two / three"

  behind = run.view_at(2.5s)
  expect behind.lag == 1.5s and behind.waiting_words == 2

  expect run.screen_at(3s) == "three / four"
  expect run.screen_at(3.1s) == "three / four"

  caught_up = run.view_at(3.2s)
  expect caught_up.lines.map(line => line.text()) == ["four", "five"]
  expect caught_up.lag == 0s and caught_up.waiting_words == 0
}

test "a late call doesn't scroll past lines that were never drawn" {
  var run = untimed(Settings { line_width: 1, time_per_word: 0s })
  expect run.final_result(0s, "a b c d e f") == "a / b"
  expect run.screen_at(1h) == "c / d"
}

test "a time that goes back is refused, and changes nothing" {
  var run = untimed(Settings { line_width: 20 })
  expect run.screen_at(-1s) fails TimeWentBack { .. }
  expect run.final_result(5s, "one") == "one"
  expect run.final_result(4s, "two") fails TimeWentBack { now: 4s, latest: 5s }
  expect run.screen_at(5s) == "one" and run.captioner.transcript.size == 1
}

test "the transcript keeps every final result, shown yet or not" {
  var run = untimed(Settings { line_width: 5, max_lines: 1 })
  for text in ["Hello.", "", "Ready? Ben: Yes."] { run.final_result(1s, text) }
  expect run.captioner.transcript[1] == Utterance { words: [], received_at: 1s }
  expect run.captioner.transcript_text() == "Ana: Hello. Ready?\nBen: Yes.\n"
}

test "a transcript without speaker labels is plain text" {
  var captioner = Captioner(Settings { line_width: 20 })
  heard = captions.split_words("", " déjà\u{3000}vu\n", part => part.char_count())
  expect heard.map(word => word.width) == [4, 2]
  _ = captioner.add_final(heard, 0s)
  expect captioner.transcript_text() == "déjà vu\n"
}

test "an empty speaker label gets a line of its own, and no name in the transcript" {
  var run = Run(Settings { ..standard, max_lines: 3 })
  run.final_result(0s, "Hello.")
  run.final_result(0.1s, ": Music.")
  expect run.final_result(0.2s, "Welcome.") == "Hello. / : Music. / Welcome."
  expect run.captioner.transcript_text() == "Ana: Hello.\nMusic.\nAna: Welcome.\n"
}
