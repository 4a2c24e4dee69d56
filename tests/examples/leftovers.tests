// Words that a final result stops short of, and that the next utterance may start with.

import captions { Delay, Settings }
import ../support/run { Run, showing, standard, untimed }

test "words that a final result leaves for the next utterance aren't shown twice" {
  var run = showing("okay so we go", line_width: 7)
  expect run.final_result(1s, "okay") == "okay #so / #we #go"
  expect run.partial(1.2s, "so we go") == "okay ~so / ~we ~go"
  expect run.final_result(1.4s, "so we go.") == "okay so / we go."
  expect run.captioner.transcript_text() == "Ana: okay so we go.\n"
}

test "leftover words don't hide an utterance that starts differently" {
  var run = showing("okay so we", line_width: 7)
  run.final_result(1s, "okay")
  expect run.final_result(2s, "next") == "okay #so / #we next"
}

test "a leftover word isn't taken off a frozen line to start the next" {
  var run = untimed(Settings { line_width: 7, max_lines: 1, hold_time: 0s })
  expect run.partial(0s, "okay so we") == "~okay ~so"
  expect run.final_result(1s, "okay") == "okay #so"
  expect run.final_result(1s, "so we go") == "okay so"
  expect run.screen_at(2s) == "we go"
}

test "leftover words are forgotten in a silence" {
  var run = showing("thank you")
  run.final_result(1s, "")
  expect run.screen_at(10s) == ""
  expect run.final_result(11s, "thank you") == "thank you"
}

test "leftover words aren't shown again just because the screen was cleared" {
  var run = untimed(Settings { line_width: 5, hold_time: 0s, clear_after: 0s })
  run.partial(0s, "okay so we")

  // But an abandoned guess is.
  (settled, next, expected) =
    each<(Text, Text, Text)>(("okay", "so we go", "~go"), ("", "okay so we", "~okay / ~so ~we"))

  run.final_result(3s, settled)
  expect run.screen_at(3.4s) == ""
  expect run.partial(3.6s, next) == expected
}

test "a leftover word isn't shown again if the next utterance reorders it" {
  var run = showing("okay so we go", line_width: 10)
  run.final_result(1s, "okay")
  expect run.final_result(1s, "so go we all") == "okay so #we / go all"
}

test "an abandoned utterance uses up no words of the next, though they start alike" {
  var run = showing("I think we should go", line_width: 10)
  run.final_result(1s, "")
  for text in each<List<Text>>([], ["I"], ["I", "I want"], ["I want pizza"]) {
    run.partial(1.5s, text)
  }

  run.final_result(2s, "I want pizza now")
  expect read_on(edit run).ends_with("want pizza now")
}

test "the words that a final result rewrote use up no words of the next utterance" {
  var run = showing("it came to a hundred and twenty five dollars", line_width: 24)
  run.final_result(1s, "it came to $125")
  run.final_result(1.5s, "hundred people came")
  expect read_on(edit run).ends_with("dollars people came")
}

test "leftover words aren't shown twice if they come back one at a time" {
  var run = showing("okay so we go on", line_width: 10)
  run.final_result(1s, "okay")
  for text in ["so", "so we", "so we go", "so we go on"] { run.partial(1.5s, text) }

  expect run.final_result(2s, "so we go on up") == "okay so we / go on up"
}

test "leftover words aren't shown twice if most of them come back" {
  var run = showing("okay so we go on", line_width: 10)
  run.final_result(1s, "okay")
  expect run.final_result(2s, "so he go on up") == "okay so he / go on up"
}

test "an utterance that has only half of the leftovers goes on differently" {
  var run = Run()
  run.partial(0s, "good evening everyone I think that works")
  run.final_result(1s, "Good evening everyone.")
  run.partial(1.2s, "I move that we close")
  expect run.view_at(1.2s).waiting_words == 4
  expect run.second_line_at(1.5s) == "that works move that we close"

  // No later result adds "that", so "move" is never taken for a misheard word.
  for text in each<List<Text>>(
    [],
    ["I move", "I move that we close"],
    ["so I move that we close"],
  ) {
    run.partial(run.now + 0.1s, text)
    expect run.view_at(run.now).waiting_words == 0
  }

  expect run.final_result(2s, "I move that we close it")
    == "good evening everyone I / move that we close it"
}

// After the first leftover word and a different one, the result has the next few.
test "a first result is only matched past a difference if it has more than half of the leftovers" {
  count = each(3..10)
  matching = each(2..count)
  leftovers = List.filled_by(count, at => "w{at}")
  var run = showing(leftovers.join(" "))
  run.final_result(1s, "")

  run.partial(1s, "w0 other {leftovers[2..=matching].join(" ")}")
  is_matched = matching > count - matching
  expect run.view.waiting_words == if is_matched { 0 } else { matching }
}

const budget = "with the budget for next year"

fn after_thanks() -> Run {
  var run = Run()
  run.partial(0s, "thank you we will start {budget}")
  run.final_result(1s, "Thank you.")
  run
}

// Sends a partial result after each of these words.
fn build_up(edit run: Run, text: Str, pause: Duration) {
  parts = text.words().list()
  for count in 1..=parts.size { run.partial(run.now + pause, parts[..count].join(" ")) }
}

test "one misheard word doesn't repeat the leftover words after it" {
  var run = after_thanks()
  parts = "we well start with the budget for next year".words().list()
  for count in 1..=parts.size {
    now = 1s + count * 0.2s
    run.partial(now, parts[..count].join(" "))
    for time in [now, now + 0.1s] {
      view = run.view_at(time)
      expect view.lines.map(line => line.text())
        == ["thank you we will start with the", "budget for next year"]
      expect time < 1.6s or view.waiting_words == 0
    }
  }

  expect run.final_result(3.2s, "We will start {budget}.")
    == "thank you we will start with the / budget for next year."
}

test "a misheard word that has been shown uses up no new speech" {
  var run = after_thanks()
  build_up(edit run, "we well start {budget} so", 0.4s)
  expect run.second_line_at(run.now + 0.4s) == "budget for next year well so"
  expect run.final_result(run.now, "We will start {budget} so.")
    == "thank you we will start with the / budget for next year so."
}

// Sends these partial results 0.2s apart, and then the last again as the final one.
fn after_guesses(guesses: List<Text>) -> Text {
  var run = after_thanks()
  for guess in guesses { run.partial(run.now + 0.2s, guess) }
  run.final_result(run.now + 0.2s, guesses[guesses.size - 1])
}

// The misheard word is a repair, however the words around it arrive.
test after_guesses {
  ["we", "we well start {budget}"]                            => "thank you we well start with the / budget for next year"
  ["we well", "we well start with", "we well start {budget}"] => "thank you we well start with the / budget for next year"
  ["we", "we well start with a budget for text year"]         => "thank you we well start with a / budget for text year"
  ["we", "we the", "we the start", "we the start {budget}"]   => "thank you we the start with the / budget for next year"
  ["we", "we will start {budget}", "we well start {budget}"]  => "thank you we well start with the / budget for next year"
  ["we", "we will start", "we will stark", "we will stark with a", "we will stark with a budget"] => "thank you we will stark with a / budget"
}

test "leftovers that come back as they were aren't taken for later ones with a misheard word" {
  var run = showing("okay so we go on and we sit on it", line_width: 17)
  run.final_result(1s, "okay")
  for text in ["so", "so we go on", "so we go on and"] {
    run.partial(1s, text)
    expect run.view.waiting_words == 0
  }

  expect run.final_result(1s, "so we go on and we sit on it")
    == "okay so we go on / and we sit on it"
}

test "two different words in a row among the leftovers are new speech" {
  var run = after_thanks()
  build_up(edit run, "we all go with", 0.2s)
  expect run.second_line_at(run.now + 0.3s) == "budget for next year all go with"
}

test "the words after a rewriting of the leftovers are never taken for misheard ones" {
  var run = Run()
  run.partial(0s, "we will meet again at ten thirty a m")
  run.final_result(1s, "we will meet again")
  for guess in ["at", "at ten thirty", "at ten 30", "at ten 30 on a boat"] {
    run.partial(run.now + 0.2s, guess)
  }

  expect run.second_line_at(run.now + 0.3s) == "a m on a boat"
}

// What the box reads once no word is waiting.
fn read_on(edit run: Run) -> Text {
  var now = 2s
  while run.view_at(now).waiting_words > 0 { now += 100ms }
  run.view_at(now).lines.map(line => line.text()).join(" ")
}

test "words aren't left over if the final result goes on after them" {
  var run = Run()
  run.partial(0s, "we will meet again at ten thirty a m")
  run.partial(0.5s, "we will meet again at 10:30am")
  run.final_result(1s, "we will meet again at 10:30am for")
  expect run.final_result(1.2s, "thirty minutes")
    == "we will meet again at #ten #thirty / #a #m for thirty minutes"
}

test "no word leaves a frozen line if the last leftover word is said again" {
  var run = Run()
  run.partial(0s, "that is all the news for today next is the budget")
  run.final_result(1s, "That is all the news for today.")
  build_up(edit run, "next is the budget", 0.1s)
  run.partial(2s, "next is the budget this budget is late")
  expect run.final_result(3s, "Next is the budget.")
    == "next is the budget #this #budget / #is #late"
  expect run.final_result(4s, "This budget is late.") == "next is the budget this budget / is late."
}

test "no right word is outdated if the last leftover word is said again" {
  var run = Run()
  run.partial(0s, "now for the weather tomorrow thunderstorms and")
  run.final_result(1s, "Now for the weather tomorrow.")
  build_up(edit run, "thunderstorms and", 0.1s)
  run.partial(2s, "thunderstorms and hailstones and flooding")
  run.final_result(3s, "Thunderstorms and hailstones.")
  expect run.final_result(4s, "And flooding.") == "thunderstorms and hailstones and / flooding."
}

test "an abandoned guess that has left the screen takes no word of the next utterance" {
  settings = Settings { ..standard, correction_time_limit: each<Delay?>(none, 10s) }
  var run = Run(settings)
  run.partial(0s, "no word yet on the budget")
  if each(false, true) { run.wipe(3s) }
  expect run.final_result(10s, "") == ""
  expect run.final_result(11s, "No one was hurt.") == "No one was hurt."
  expect run.view_at(11s).waiting_words == 0
}

test "an abandoned guess is carried over while it's showing, but not once it's wiped" {
  var run = Run()
  run.partial(0s, "no word yet")
  run.final_result(1s, "")
  is_wiped = each(false, true)
  if is_wiped { run.wipe(1.1s) }
  expect run.final_result(1.2s, "No word yet.")
    == if is_wiped { "#no #word #yet / No word yet." } else { "No word yet." }
}

test "leftover words are carried over for two seconds, and after that they've been said afresh" {
  (time, expected) = each<(Duration, Text)>(
    (3s, "that is all the news for today / Next is the budget."),
    (3.1s, "#next #is #the #budget Next is the / budget."),
  )

  var run = Run()
  run.partial(0s, "that is all the news for today next is the budget")
  run.final_result(1s, "That is all the news for today.")
  expect run.final_result(time, "Next is the budget.") == expected
}

// This is an accepted limit (README.md).
test "words leave a frozen line if a result's ending is matched with a later, carried-over copy" {
  var run = Run()
  run.partial(0s, "take a vote it I think we can do it")
  expect run.final_result(1s, "Take a vote on it.") == "take a vote on / it."
  expect run.final_result(1.5s, "I think we can do it.")
    == "take a vote on / it. I think we can do it."
}
