// New speech that repeats a word which an earlier result dropped, and which is still on the screen.

import captions { Word }
import random
import ./helpers { Run, drawn, showing }
import ./session { Call, any_word, with_breaks }

const sum_in_words = "two thousand five hundred and twenty five dollars"

test "new speech follows a rewriting that keeps the last word shown" {
  var run = showing(sum_in_words, line_width: 32)
  run.partial(1s, "2525 dollars")
  if each(false, true) { run.partial(1.3s, "2525 dollars an") }
  run.partial(1.4s, "2525 dollars and nobody")
  expect run.view.waiting_words == 2
  expect run.screen_at(1.7s)
    == "~two ~thousand ~five ~hundred ~and / ~twenty ~five ~dollars ~and ~nobody"
}

test "so do the words that a final result adds" {
  var run = showing(sum_in_words, line_width: 32)
  run.partial(1s, "2525 dollars")
  expect run.final_result(1.4s, "2525 dollars for five.")
    == "#two #thousand #five #hundred #and / #twenty #five dollars for five."
}

test "new speech may repeat the word that the rewriting kept" {
  var run = showing(sum_in_words, line_width: 32)
  run.partial(1s, "2525 dollars")
  run.partial(1.4s, "2525 dollars plus ten dollars")
  expect run.view.waiting_words == 3
}

test "a filler that was dropped uses up no words when it's said again" {
  var run = showing("and so um you know we went", line_width: 21)
  run.partial(1s, "and so we went")
  run.partial(1.4s, "and so we went you know it")
  expect run.screen_at(1.7s) == "~and ~so ~um ~you ~know ~we / ~went ~you ~know ~it"
}

test "a waiting word isn't given up for one that was dropped" {
  var run = showing("um you know", line_width: 8)
  for text in ["um you know we", "we", "we know"] { run.partial(1s, text) }
  expect run.screen_at(1.3s) == "~um ~you / ~know ~we"
  expect run.view_at(1.3s).waiting_words == 1
}

test "nothing is shown twice when the recognizer goes back on such a rewriting" {
  var run = showing("pay five dollars fifty five dollars", line_width: 22)
  run.partial(1s, "pay 5 55 dollars")
  run.partial(1.4s, "pay five dollars fifty five euros now")
  expect run.screen_at(1.7s) == "~pay ~five ~dollars ~fifty / ~five ~euros ~now"
}

test "new speech may repeat the words of a rewriting that has itself been dropped" {
  var run = showing("a b c", line_width: 3)
  for text in ["a b c d", "x y d", "d"] { run.partial(1s, text) }
  run.partial(1s, "d x y e")
  expect run.view.waiting_words == 4
  run.partial(1s, "d x y e f")
  expect run.view.waiting_words == 5
}

const committee = "the committee met on Monday to look at every one of the plans that were sent in"
  + " by people from all over town during the last three months of this year and we have"

test "a word is new speech if the same result drops it from far back" {
  var run = Run()
  run.partial(0s, "{each("no", "um")} {committee}{each("", " money")}")
  expect run.final_result(12s, "{committee} no money left.")
    == "the last three months of this / year and we have no money left."
}

// One result drops a word and has it again later. A second captioner gets a new word there instead.
test "a moved word is like any new one once more than 16 later words have left, and no sooner" (
  seed: u64,
) {
  var rng = random.new(seed)
  for _ in 0..10 {
    var session = with_breaks(edit rng)
    var heard = List.filled_by(20 + rng.below(20), at => any_word(edit rng, "w{at}"))
    session.call(:partial, heard, 0s)
    session.catch_up()

    gone = session.viewer.lines_gone().sum(line => line.words.size)
    later_gone = 14 + rng.below(8)
    if later_gone >= gone { continue }

    moved = heard.remove(gone - 1 - later_gone)
    to = heard.size - rng.below(4)
    heard.insert(to, Word { ..moved, text: "{moved.text}!" })
    var other_session = copy session, other_heard = copy heard
    other_heard[to].text = "new"

    call = if rng.below(2) == 0 { Call.partial } else { Call.final_result }
    var view = session.call(call, heard, 0s), other = other_session.call(call, other_heard, 0s)
    for _ in 0..3 {
      if later_gone > 16 {
        expect drawn(view).replace(heard[to].text, "new") == drawn(other)
        expect view.waiting_words == other.waiting_words
      } else {
        expect not session.viewer.words_read().has(heard[to])
      }

      (view, other) = (session.call(:tick, [], 1h), other_session.call(:tick, [], 1h))
    }
  }
}
