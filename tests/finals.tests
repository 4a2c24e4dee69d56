import captions { Captioner, Settings, TimeWentBack, Utterance }
import ./helpers { after_final, after_waiting, script }

test "a final result shows at once, and the same speaker carries on along the line" {
  var captioner = Captioner(Settings { line_width: 20 })
  expect after_final(edit captioner, "Good morning.", 0s) == "Good morning."
  expect after_final(edit captioner, "Ready? Ben: Yes.", 1s) == "Good morning. Ready? / Ben: Yes."
}

test "a burst of words waits for each line to be read, and the lag says how long" {
  var captioner = Captioner(Settings { line_width: 7 })
  expect after_final(edit captioner, "one two three four five", 1s) == "one two / three"

  behind = captioner.advance(2.5s)
  expect behind.lag == 1.5s and behind.waiting_words == 2

  expect after_waiting(edit captioner, 3s) == "three / four"
  expect after_waiting(edit captioner, 3.1s) == "three / four"

  caught_up = captioner.advance(3.2s)
  expect caught_up.lines.map(line => line.text()) == ["four", "five"]
  expect caught_up.lag == 0s and caught_up.waiting_words == 0
}

test "a late call doesn't scroll past lines that were never drawn" {
  var captioner = Captioner(Settings { line_width: 1, time_per_word: 0s })
  expect after_final(edit captioner, "a b c d e f", 0s) == "a / b"
  expect after_waiting(edit captioner, 1h) == "c / d"
}

test "a time that goes back is refused, and changes nothing" {
  var captioner = Captioner(Settings { line_width: 20 })
  expect captioner.advance(-1s) fails TimeWentBack { .. }
  expect after_final(edit captioner, "one", 5s) == "one"
  expect captioner.add_final(script("two"), 4s) fails TimeWentBack { now: 4s, latest: 5s }
  expect after_waiting(edit captioner, 5s) == "one" and captioner.transcript.size == 1
}

test "the transcript keeps every final result, shown yet or not" {
  var captioner = Captioner(Settings { line_width: 5, max_lines: 1 })
  for text in ["Hello.", "", "Ready? Ben: Yes."] { _ = after_final(edit captioner, text, 1s) }
  expect captioner.transcript[1] == Utterance { words: [], received_at: 1s }
  expect captioner.transcript_text() == "Ana: Hello. Ready?\nBen: Yes.\n"
}

test "a transcript without speaker labels is plain text" {
  var captioner = Captioner(Settings { line_width: 20 })
  heard = captions.split_words("", " déjà\u{3000}vu\n", part => part.char_count())
  expect heard.map(word => word.width) == [4, 2]
  _ = captioner.add_final(heard, 0s)
  expect captioner.transcript_text() == "déjà vu\n"
}
