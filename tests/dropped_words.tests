// New speech that repeats a word which an earlier result dropped, and which is still on the screen.

import ./helpers { Run, after_final, after_partial, after_waiting, script, showing }

const sum_in_words = "two thousand five hundred and twenty five dollars"

test "new speech follows a rewriting that keeps the last word shown" {
  var captioner = showing(sum_in_words, line_width: 32)
  _ = after_partial(edit captioner, "2525 dollars", 1s)
  if each(false, true) { _ = after_partial(edit captioner, "2525 dollars an", 1.3s) }
  expect captioner.add_partial(script("2525 dollars and nobody"), 1.4s).waiting_words == 2
  expect after_waiting(edit captioner, 1.7s)
    == "~two ~thousand ~five ~hundred ~and / ~twenty ~five ~dollars ~and ~nobody"
}

test "so do the words that a final result adds" {
  var captioner = showing(sum_in_words, line_width: 32)
  _ = after_partial(edit captioner, "2525 dollars", 1s)
  expect after_final(edit captioner, "2525 dollars for five.", 1.4s)
    == "#two #thousand #five #hundred #and / #twenty #five dollars for five."
}

test "new speech may repeat the word that the rewriting kept" {
  var captioner = showing(sum_in_words, line_width: 32)
  _ = after_partial(edit captioner, "2525 dollars", 1s)
  expect captioner.add_partial(script("2525 dollars plus ten dollars"), 1.4s).waiting_words == 3
}

test "a filler that was dropped uses up no words when it's said again" {
  var captioner = showing("and so um you know we went", line_width: 21)
  _ = after_partial(edit captioner, "and so we went", 1s)
  _ = after_partial(edit captioner, "and so we went you know it", 1.4s)
  expect after_waiting(edit captioner, 1.7s) == "~and ~so ~um ~you ~know ~we / ~went ~you ~know ~it"
}

test "a waiting word isn't given up for one that was dropped" {
  var captioner = showing("um you know", line_width: 8)
  for text in ["um you know we", "we", "we know"] { _ = after_partial(edit captioner, text, 1s) }
  expect after_waiting(edit captioner, 1.3s) == "~um ~you / ~know ~we"
  expect captioner.advance(1.3s).waiting_words == 1
}

test "nothing is shown twice when the recognizer goes back on such a rewriting" {
  var captioner = showing("pay five dollars fifty five dollars", line_width: 22)
  _ = after_partial(edit captioner, "pay 5 55 dollars", 1s)
  _ = after_partial(edit captioner, "pay five dollars fifty five euros now", 1.4s)
  expect after_waiting(edit captioner, 1.7s) == "~pay ~five ~dollars ~fifty / ~five ~euros ~now"
}

test "new speech may repeat the words of a rewriting that has itself been dropped" {
  var captioner = showing("a b c", line_width: 3)
  for text in ["a b c d", "x y d", "d"] { _ = after_partial(edit captioner, text, 1s) }
  expect captioner.add_partial(script("d x y e"), 1s).waiting_words == 4
  expect captioner.add_partial(script("d x y e f"), 1s).waiting_words == 5
}

const committee = "the committee met on Monday to look at every one of the plans that were sent in"
  + " by people from all over town during the last three months of this year and we have"

test "a word is new speech if the same result drops it from far back" {
  var run = Run {}
  run.partial(0s, "{each("no", "um")} {committee}{each("", " money")}")
  expect run.final_result(12s, "{committee} no money left.")
    == "the last three months of this / year and we have no money left."
}
