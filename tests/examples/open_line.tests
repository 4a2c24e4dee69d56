// Repairs of the open line, and how they are held back.

import captions { Settings }
import ../support/run { Run, showing, untimed }

test "a repair shows once it has held still, and new words wait for it" {
  var run = showing("I can recognize")
  expect run.partial(1s, "I can recognize speech") == "~I ~can ~recognize"
  expect run.partial(1.2s, "I can't recognize speech") == "~I ~can ~recognize"
  expect run.partial(1.4s, "I can't recognize speech") == "~I ~can ~recognize"
  expect run.screen_at(1.5s) == "~I ~can't ~recognize ~speech"
}

test "a repair that the recognizer goes back on is never seen" {
  var run = showing("over there now")
  flicker = each("over their now", "Over there, now.", "over", "", "over there Ben: now")
  expect run.partial(1s, flicker) == "~over ~there ~now"
  expect run.partial(1.2s, "over there now") == "~over ~there ~now"
  expect run.screen_at(2s) == "~over ~there ~now"
}

test "a repair that never settles only holds up new words until max_hold_time" {
  var run = showing("guess one")
  for n in 0..10 {
    expect run.partial(1s + n * 100ms, "guess{n} one two") == "~guess ~one"
  }

  expect run.partial(2s, "guess10 one two") == "~guess10 ~one ~two"
}

test "a change that never settles is held past max_hold_time if no word waits behind it" {
  var run = Run()
  run.partial(0s, "the man is")
  for tenths in 3..=32 {
    screen = if 10 <= tenths <= 30 and tenths % 2 == 0 {
      run.partial(tenths * 0.1s, if tenths % 4 == 2 { "the mean is" } else { "the men is" })
    } else {
      run.screen_at(tenths * 0.1s)
    }

    expect screen == "~the ~man ~is" and run.view.lag == 0s and run.view.waiting_words == 0
  }

  expect run.screen_at(3.3s) == "~the ~mean ~is"
}

test "a final result repairs the open line at once" {
  var run = showing("so um its twenty five")
  run.partial(1s, "sew um its twenty five")
  expect run.final_result(1.1s, "So it's 25.") == "So it's 25."
  expect run.screen_at(2s) == "So it's 25."
}

test "words that no longer fit the open line go on the next" {
  var run = showing("a cat sat", line_width: 9)
  expect run.final_result(1s, "a kitten sat down") == "a kitten / sat down"
}

test "words that turn out to be someone else's leave the open line" {
  var run = showing("ready yes")
  expect run.final_result(1s, "ready Ben: yes") == "ready / Ben: yes"
}

test "an open line that was all someone else's changes its speaker" {
  var run = showing("not yet")
  expect run.final_result(1s, "Ben: not yet") == "Ben: not yet"
}

test "a repair leaves the words of an earlier utterance alone" {
  var run = untimed(Settings { line_width: 40, hold_time: 0s })
  run.final_result(0s, "Hello.")
  expect run.partial(1s, "uh") == "Hello. ~uh"
  expect run.final_result(2s, "") == "Hello."
}

test "a repair never empties a line" {
  var run = showing("uh huh")
  expect run.final_result(1s, "") == "#uh #huh"
}

test "a partial result doesn't reflow a frozen line" {
  var run = showing("we um all went home", line_width: 9)
  run.partial(1s, "we all went out")
  expect run.screen_at(2s) == "~we ~um ~all / ~went ~out"
}

test "a partial result's change across a line break isn't shown by halves" {
  var run = showing("I said ice cream too", line_width: 12)
  run.partial(1s, "I said I scream too")
  expect run.screen_at(2s) == "~I ~said ~ice / ~cream ~too"
}

test "words that swap places across a line break stay where they are" {
  var run = showing("I really don't know", line_width: 10)
  expect run.final_result(1s, "I don't really know") == "I really / #don't know"
}

test "a word that was about to move along the open line isn't repeated if it has to stay" {
  var run = showing("tomorrow we go up", line_width: 9)
  run.partial(1s, "tomorrow go up we")
  run.partial(1.1s, "go up we")
  expect run.screen_at(2s) == "~tomorrow / ~we ~go ~up"
  expect run.view_at(2s).waiting_words == 0
}

test "a word that has to stay on the open line is shown once, however often it's reordered" {
  var run = showing("a")
  for text in ["b a c d", "b c a d", "c b d a"] { run.partial(1s, text) }
  expect run.final_result(1s, "c b d a e") == "#a c b d e"
}

// After these guesses, "b a" is taken to drop the "a" that's showing, and to add a new one.
test "a result that leaves the open line reading the same doesn't restart its reading time" {
  var run = untimed(Settings { line_width: 3, max_lines: 1 })
  run.partial(0s, "b a")
  run.screen_at(0.4s)
  for text in ["c b b b b c", "c c a"] { run.partial(0.4s, text) }
  if each(true, false) {
    expect run.final_result(0.5s, "b a") == "b a"
  } else {
    run.partial(0.5s, "b a")
    run.screen_at(0.8s)
    expect run.final_result(0.8s, "b a") == "b a"
  }

  expect run.final_result(2.3s, "end") == "b a"
  expect run.screen_at(2.4s) == "end"
}
