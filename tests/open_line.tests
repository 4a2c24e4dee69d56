import captions { Captioner, Settings }
import ./helpers { after_final, after_partial, after_waiting, showing }

test "a correction shows once it has held still, and new words wait for it" {
  var captioner = showing("I can recognize")
  expect after_partial(edit captioner, "I can recognize speech", 1s) == "~I ~can ~recognize"
  expect after_partial(edit captioner, "I can't recognize speech", 1.2s) == "~I ~can ~recognize"
  expect after_partial(edit captioner, "I can't recognize speech", 1.4s) == "~I ~can ~recognize"
  expect after_waiting(edit captioner, 1.5s) == "~I ~can't ~recognize ~speech"
}

test "a correction that the recognizer goes back on is never seen" {
  var captioner = showing("over there now")
  flicker = each("over their now", "Over there, now.", "over", "", "over there Ben: now")
  expect after_partial(edit captioner, flicker, 1s) == "~over ~there ~now"
  expect after_partial(edit captioner, "over there now", 1.2s) == "~over ~there ~now"
  expect after_waiting(edit captioner, 2s) == "~over ~there ~now"
}

test "a correction that never settles only holds up new words until max_hold_time" {
  var captioner = showing("guess one")
  for n in 0..10 {
    expect after_partial(edit captioner, "guess{n} one two", 1s + n * 100ms) == "~guess ~one"
  }

  expect after_partial(edit captioner, "guess10 one two", 2s) == "~guess10 ~one ~two"
}

test "a final result corrects the open line at once" {
  var captioner = showing("so um its twenty five")
  _ = after_partial(edit captioner, "sew um its twenty five", 1s)
  expect after_final(edit captioner, "So it's 25.", 1.1s) == "So it's 25."
  expect after_waiting(edit captioner, 2s) == "So it's 25."
}

test "words that no longer fit the open line go on the next" {
  var captioner = showing("a cat sat", line_width: 9)
  expect after_final(edit captioner, "a kitten sat down", 1s) == "a kitten / sat down"
}

test "words that turn out to be someone else's leave the open line" {
  var captioner = showing("ready yes")
  expect after_final(edit captioner, "ready Ben: yes", 1s) == "ready / Ben: yes"
}

test "an open line that was all someone else's changes its speaker" {
  var captioner = showing("not yet")
  expect after_final(edit captioner, "Ben: not yet", 1s) == "Ben: not yet"
}

test "a correction leaves the words of an earlier utterance alone" {
  var captioner = Captioner(Settings { line_width: 40, hold_time: 0s })
  _ = after_final(edit captioner, "Hello.", 0s)
  expect after_partial(edit captioner, "uh", 1s) == "Hello. ~uh"
  expect after_final(edit captioner, "", 2s) == "Hello."
}

test "a correction never empties a line" {
  var captioner = showing("uh huh")
  expect after_final(edit captioner, "", 1s) == "#uh #huh"
}

test "a partial result doesn't reflow a frozen line" {
  var captioner = showing("we um all went home", line_width: 9)
  _ = after_partial(edit captioner, "we all went out", 1s)
  expect after_waiting(edit captioner, 2s) == "~we ~um ~all / ~went ~out"
}

test "a partial result's change across a line break isn't shown by halves" {
  var captioner = showing("I said ice cream too", line_width: 12)
  _ = after_partial(edit captioner, "I said I scream too", 1s)
  expect after_waiting(edit captioner, 2s) == "~I ~said ~ice / ~cream ~too"
}

test "words that swap places across a line break stay where they are" {
  var captioner = showing("I really don't know", line_width: 10)
  expect after_final(edit captioner, "I don't really know", 1s) == "I really / #don't know"
}

test "a word that was about to move along the open line isn't repeated if it has to stay" {
  var captioner = showing("tomorrow we go up", line_width: 9)
  _ = after_partial(edit captioner, "tomorrow go up we", 1s)
  _ = after_partial(edit captioner, "go up we", 1.1s)
  expect after_waiting(edit captioner, 2s) == "~tomorrow / ~we ~go ~up"
  expect captioner.advance(2s).waiting_words == 0
}

test "a word that has to stay on the open line is shown once, however often it's reordered" {
  var captioner = showing("a")
  for text in ["b a c d", "b c a d", "c b d a"] { _ = after_partial(edit captioner, text, 1s) }
  expect after_final(edit captioner, "c b d a e", 1s) == "#a c b d e"
}

// After these guesses, "b a" is taken to drop the "a" that's showing, and to add a new one.
test "a result that leaves the open line reading the same doesn't restart its reading time" {
  var captioner = Captioner(Settings { line_width: 3, max_lines: 1 })
  _ = after_partial(edit captioner, "b a", 0s)
  _ = after_waiting(edit captioner, 0.4s)
  for text in ["c b b b b c", "c c a"] { _ = after_partial(edit captioner, text, 0.4s) }
  if each(true, false) {
    expect after_final(edit captioner, "b a", 0.5s) == "b a"
  } else {
    _ = after_partial(edit captioner, "b a", 0.5s)
    _ = after_waiting(edit captioner, 0.8s)
    expect after_final(edit captioner, "b a", 0.8s) == "b a"
  }

  expect after_final(edit captioner, "end", 2.3s) == "b a"
  expect after_waiting(edit captioner, 2.4s) == "end"
}
