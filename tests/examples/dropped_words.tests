// New speech that repeats a word which an earlier result dropped, and which is still on the screen.

import ../support/run { Run, showing }

const sum_in_words = "two thousand five hundred and twenty five dollars"

test "new speech follows a rewriting that keeps the last word shown" {
  var run = showing(sum_in_words, line_width: 32)
  run.partial(1s, "2525 dollars")
  if each(false, true) { run.partial(1.3s, "2525 dollars an") }
  run.partial(1.4s, "2525 dollars and nobody")
  expect run.view.waiting_words == 2
  expect run.screen_at(1.7s)
    == "~two ~thousand ~five ~hundred ~and / ~twenty ~five ~dollars ~and ~nobody"
}

test "a final result's new words follow a rewriting that keeps the last word shown" {
  var run = showing(sum_in_words, line_width: 32)
  run.partial(1s, "2525 dollars")
  expect run.final_result(1.4s, "2525 dollars for five.")
    == "#two #thousand #five #hundred #and / #twenty #five dollars for five."
}

test "new speech may repeat the word that a rewriting kept" {
  var run = showing(sum_in_words, line_width: 32)
  run.partial(1s, "2525 dollars")
  run.partial(1.4s, "2525 dollars plus ten dollars")
  expect run.view.waiting_words == 3
}

test "a filler that was dropped uses up no words when it's said again" {
  var run = showing("and so um you know we went", line_width: 21)
  run.partial(1s, "and so we went")
  run.partial(1.4s, "and so we went you know it")
  expect run.screen_at(1.7s) == "~and ~so ~um ~you ~know ~we / ~went ~you ~know ~it"
}

test "a waiting word isn't given up for one that was dropped" {
  var run = showing("um you know", line_width: 8)
  for text in ["um you know we", "we", "we know"] { run.partial(1s, text) }
  expect run.screen_at(1.3s) == "~um ~you / ~know ~we"
  expect run.view_at(1.3s).waiting_words == 1
}

test "nothing is shown twice when a rewriting that kept the last word is undone" {
  var run = showing("pay five dollars fifty five dollars", line_width: 22)
  run.partial(1s, "pay 5 55 dollars")
  run.partial(1.4s, "pay five dollars fifty five euros now")
  expect run.screen_at(1.7s) == "~pay ~five ~dollars ~fifty / ~five ~euros ~now"
}

test "new speech may repeat the words of a rewriting that has itself been dropped" {
  var run = showing("a b c", line_width: 3)
  for text in ["a b c d", "x y d", "d"] { run.partial(1s, text) }
  run.partial(1s, "d x y e")
  expect run.view.waiting_words == 4
  run.partial(1s, "d x y e f")
  expect run.view.waiting_words == 5
}

const committee = "the committee met on Monday to look at every one of the plans that were sent in"
  + " by people from all over town during the last three months of this year and we have"

test "a word is new speech if the same result drops it from far back" {
  var run = Run()
  run.partial(0s, "{each("no", "um")} {committee}{each("", " money")}")
  expect run.final_result(12s, "{committee} no money left.")
    == "the last three months of this / year and we have no money left."
}
