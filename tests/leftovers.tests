import captions { Captioner, Settings }
import ./helpers { after_final, after_partial, after_waiting, showing }

test "words that a final result leaves for the next utterance aren't shown twice" {
  var captioner = showing("okay so we go", line_width: 7)
  expect after_final(edit captioner, "okay", 1s) == "okay #so / #we #go"
  expect after_partial(edit captioner, "so we go", 1.2s) == "okay ~so / ~we ~go"
  expect after_final(edit captioner, "so we go.", 1.4s) == "okay so / we go."
  expect captioner.transcript_text() == "Ana: okay so we go.\n"
}

test "leftover words don't hide an utterance that starts differently" {
  var captioner = showing("okay so we", line_width: 7)
  _ = after_final(edit captioner, "okay", 1s)
  expect after_final(edit captioner, "next", 2s) == "okay #so / #we next"
}

test "a leftover word isn't taken off a frozen line to start the next" {
  var captioner = Captioner(Settings { line_width: 7, max_lines: 1, hold_time: 0s })
  expect after_partial(edit captioner, "okay so we", 0s) == "~okay ~so"
  expect after_final(edit captioner, "okay", 1s) == "okay #so"
  expect after_final(edit captioner, "so we go", 1s) == "okay so"
  expect after_waiting(edit captioner, 2s) == "we go"
}

test "leftover words are forgotten in a silence" {
  var captioner = showing("thank you")
  _ = after_final(edit captioner, "", 1s)
  expect after_waiting(edit captioner, 10s) == ""
  expect after_final(edit captioner, "thank you", 11s) == "thank you"
}

test "leftover words aren't shown again just because the screen was cleared" {
  var captioner = Captioner(Settings { line_width: 20, hold_time: 0s, clear_after: 0s })
  _ = after_partial(edit captioner, "so we", 0s)
  expect after_final(edit captioner, "", 3s) == ""
  expect after_partial(edit captioner, "so we go", 3.2s) == "~go"
}

test "a leftover word isn't shown again if the next utterance reorders it" {
  var captioner = showing("okay so we go", line_width: 10)
  _ = after_final(edit captioner, "okay", 1s)
  expect after_final(edit captioner, "so go we all", 1s) == "okay so #we / go all"
}

test "an abandoned utterance uses up no words of the next, though they start alike" {
  var captioner = showing("I think we should go", line_width: 10)
  _ = after_final(edit captioner, "", 1s)
  for text in each<List<Text>>([], ["I"], ["I", "I want"], ["I want pizza"]) {
    _ = after_partial(edit captioner, text, 1.5s)
  }

  _ = after_final(edit captioner, "I want pizza now", 2s)
  expect read_on(edit captioner).ends_with("want pizza now")
}

test "nor do the words that a final result rewrote" {
  var captioner = showing("it came to a hundred and twenty five dollars", line_width: 24)
  _ = after_final(edit captioner, "it came to $125", 1s)
  _ = after_final(edit captioner, "hundred people came", 1.5s)
  expect read_on(edit captioner).ends_with("dollars people came")
}

test "leftover words aren't shown twice if they come back one at a time" {
  var captioner = showing("okay so we go on", line_width: 10)
  _ = after_final(edit captioner, "okay", 1s)
  for text in ["so", "so we", "so we go", "so we go on"] {
    _ = after_partial(edit captioner, text, 1.5s)
  }

  expect after_final(edit captioner, "so we go on up", 2s) == "okay so we / go on up"
}

test "leftover words aren't shown twice if most of them come back" {
  var captioner = showing("okay so we go on", line_width: 10)
  _ = after_final(edit captioner, "okay", 1s)
  expect after_final(edit captioner, "so he go on up", 2s) == "okay so he / go on up"
}

// What the box reads once no word is waiting.
fn read_on(edit captioner: Captioner) -> Text {
  var now = 2s
  while captioner.advance(now).waiting_words > 0 { now += 100ms }
  captioner.advance(now).lines.map(line => line.text()).join(" ")
}
