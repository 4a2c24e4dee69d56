// Corrections that are sent on lines of their own, when the right words came too late.

import captions { Delay, Settings }
import ../support/run { Run, script, sending, standard }
import ../support/session { Call }

const guilty = "the jury found the man guilty of all charges"
const not_guilty = "The jury found the man not guilty of all charges."

// This is long enough for the verdict to have left long ago.
const rest = "and the judge thanked them for their work over the past three weeks"
  + " and said that they were free to go home to their families"

const revised = "the jury found the man not guilty of all charges {rest}"

fn after_verdict(settings: Settings) -> Run {
  var run = Run(settings)
  run.partial(0s, guilty)
  expect run.final_result(1s, not_guilty) == "the jury found the man guilty of ^ / all charges."
  run
}

test "a word that came too late is sent with its neighbors, on a frozen line of its own" {
  var run = after_verdict(sending)
  expect run.view_at(1s).waiting_words == 3 and run.view_at(2.2s).lag == 1.2s
  expect run.screen_at(2.3s) == "all charges. / » man not guilty"
  expect run.view_at(2.3s).lines.all(line => line.is_frozen)
  run.final_result(2.5s, "Thank you.")
  expect run.screen_at(3s) == "» man not guilty / Thank you."
  expect run.captioner.transcript.map(each => each.words)
    == [script(not_guilty), script("Thank you.")]
}

test "corrections are off by default" {
  var run = after_verdict(standard)
  expect run.view_at(1s).waiting_words == 0
  expect run.screen_at(3s) == "the jury found the man guilty of ^ / all charges."
}

test "a correction is sent for a line that left long ago, as that line last looked" {
  var run = Run(sending)
  run.partial(0s, "{guilty} {rest}")
  run.partial(8s, revised)
  expect run.view_at(8s).waiting_words == 0
  expect run.final_result(9s, revised) == "to their families / » man not guilty"
}

test "no correction is sent for what's repaired in place, or for a change of case" {
  var run = Run(sending)
  run.partial(0s, guilty)
  expect run.final_result(1s, "The jury found the woman guilty of all ten charges.")
    == "the jury found the #man guilty of / all ten charges."
  expect run.view_at(1s).waiting_words == 3
  expect run.screen_at(2.3s) == "all ten charges. / » the woman guilty"
  expect run.view_at(2.3s).waiting_words == 0
}

test "a correction comes after its result's own words, under its own speaker's name" {
  var run = Run(sending)
  run.partial(0s, "we will meet again at ten thirty a m")
  run.final_result(1s, "We will meet again at 10:30am. Ben: Sounds good.")
  expect run.view_at(1s).waiting_words == 4
  expect run.screen_at(2.3s) == "#a #m / Ben: Sounds good."
  expect run.screen_at(2.7s) == "Ben: Sounds good. / » at 10:30am."
}

test "corrections come in order, each on a new line, and before later speech" {
  var run = Run(Settings { ..sending, max_lines: 5, frozen_corrections: :nothing })
  run.partial(0s, guilty)
  run.final_result(1s, "A jury found the man not guilty of all charges.")
  expect run.final_result(1s, "Thank you.")
    == "#the jury found the man guilty of ^ / all charges. / » A jury / » man not guilty / Thank you."
}

test "two speakers' corrections that touch don't share a line" {
  var run = Run(Settings { ..sending, max_lines: 5, frozen_corrections: :nothing })
  run.partial(0s, "are you thirsty Ben: know thanks Ana: fine")
  expect run.final_result(1s, "Are you Thursday? Ben: No thanks. Ana: fine")
    == "are you #thirsty / Ben: #know thanks / fine / » you Thursday? / » Ben: No thanks."
}

test "a correction is cleared in a silence like any line" {
  var run = after_verdict(sending)
  expect run.screen_at(7.2s) == "all charges. / » man not guilty"
  expect run.screen_at(7.3s) == "» man not guilty"
  expect run.screen_at(7.9s) == ""
}

test "a correction may still begin exactly at the time limit" {
  var run = after_verdict(Settings { ..sending, correction_time_limit: 1.3s })
  expect run.screen_at(2.3s) == "all charges. / » man not guilty"
  expect run.view_at(2.3s).corrections_given_up == 0
}

test "a correction is given up at the first call of any kind after the time limit" {
  var run = after_verdict(Settings { ..sending, correction_time_limit: 1.2s })
  expect run.view_at(2.2s).waiting_words == 3
  call = each(Call.all)
  screen = match call {
    :tick => run.screen_at(2.3s)
    :partial => run.partial(2.3s, "")
    :final_result => run.final_result(2.3s, "")
    :wipe => run.wipe(2.3s)
  }

  view = run.view
  expect view.waiting_words == 0 and view.lag == 0s and view.corrections_given_up == 1
  expect screen
    == if call is :wipe {
      "all charges."
    } else {
      "the jury found the man guilty of ^ / all charges."
    }
}

test "a line that a correction froze stays frozen when the correction is given up" {
  (correction_time_limit, given_up, expected) = each<(Delay?, Int, Text)>(
    (1.2s, 1, "all charges. / Thank you."),
    (none, 0, "the jury found the man guilty of ^ / all charges. Thank you."),
  )

  var run = after_verdict(Settings { ..standard, correction_time_limit })
  expect run.view_at(2.2s).corrections_given_up == 0
  expect run.view_at(2.3s).corrections_given_up == given_up
  expect run.final_result(3s, "Thank you.") == expected
}

test "two speakers' corrections that touch are given up and counted as one" {
  var run = Run(Settings {
    ..standard,
    max_lines: 3,
    frozen_corrections: :nothing,
    correction_time_limit: 0s,
  })

  run.partial(0s, "are you thirsty Ben: know thanks Ana: fine")
  run.final_result(1s, "Are you Thursday? Ben: No thanks. Ana: Fine.")
  expect run.view.waiting_words == 4
  view = run.view_at(1.1s)
  expect view.waiting_words == 0 and view.corrections_given_up == 1
}

test "a correction that has begun is shown to its end" {
  var run = Run(Settings { ..sending, correction_time_limit: 1.5s })
  run.partial(0s, "please give all of the papers to the")
  run.final_result(1s, "Please give all of the papers that we looked at last week to the clerk.")
  expect run.screen_at(2.3s) == "the clerk. / » papers that we looked at last"
  expect run.screen_at(3s) == "» papers that we looked at last / » week to"
  expect run.view_at(3s).corrections_given_up == 0
}

test "a correction is given up behind one that has begun, and the speech after it is kept" {
  var run = Run(Settings { ..sending, correction_time_limit: 1.5s })
  run.partial(0s, "please give all of the papers to the")
  run.final_result(
    1s,
    "Please do not, whatever the judge says, give all of the documents to the clerk.",
  )
  run.final_result(2s, "Thank you.")
  expect run.screen_at(2.5s) == "the clerk. / » Please do not, whatever the"
  expect run.view_at(2.5s).waiting_words == 8
  expect run.view_at(2.6s).waiting_words == 5 and run.view_at(2.6s).corrections_given_up == 1
  expect run.screen_at(5s) == "» judge says, give / Thank you."
}

test "a correction is given up while it waits behind speech" {
  var run = Run(Settings { ..sending, correction_time_limit: 0s })
  run.partial(0s, guilty)
  run.final_result(1s, "{not_guilty} Ben: Thank you.")
  expect run.view_at(1s).waiting_words == 5
  expect run.view_at(1.1s).waiting_words == 2 and run.view_at(1.1s).corrections_given_up == 1
  expect run.screen_at(4s) == "all charges. / Ben: Thank you."
}

fn after_grant(minor_words: List<Text>) -> Text {
  var run = Run(Settings { ..sending, frozen_corrections: :nothing, minor_words })
  run.partial(0s, "we did not get the grant for the new library")
  run.final_result(1s, "We did get a grant for the new library.")
  run.screen_at(2.3s)
}

test after_grant {
  []                  => "new library. / » did get a grant"
  ["A", "the"]        => "new library. / » did get"
  ["a,", "The."]      => "new library. / » did get"
  ["A", "the", "not"] => "we did #not get #the grant for the / new library."
}

fn after_carrying_over() -> Run {
  var run = Run(sending)
  run.partial(0s, "the man is guilty we will start with the budget")
  run.final_result(1s, "The man is not guilty.")
  run
}

test "words that are carried over past a correction are neither corrected nor shown twice" {
  var run = after_carrying_over()
  run.partial(1.2s, "we will start with the budget for next year")
  expect run.view_at(1.2s).waiting_words == 6
  expect run.screen_at(2.3s) == "~with ~the ~budget / » is not guilty."
  expect run.screen_at(2.9s) == "» is not guilty. / ~for ~next ~year"
  expect run.final_result(3.2s, "We will start with the budget for next year.")
    == "» is not guilty. / for next year."
  expect run.view_at(3.2s).waiting_words == 0
}

test "words can be carried over again while a correction is waiting" {
  var run = after_carrying_over()
  run.final_result(1.2s, "We will")
  expect run.screen_at(2.3s) == "#with #the #budget / » is not guilty."
  expect run.final_result(2.4s, "start with the budget.") == "with the budget / » is not guilty."
  expect run.view_at(2.4s).waiting_words == 0
}

test "a carried-over word that was wrong is corrected by the result that has it" {
  var run = after_carrying_over()
  run.final_result(2.5s, "We won't start with the budget.")
  expect run.screen_at(3s) == "» is not guilty. / » We won't start"
}

test "no correction comes of matching a result's last word with a leftover that repeats it" {
  var run = Run(Settings { ..sending, frozen_corrections: :nothing })
  run.partial(0s, "the man is guilty and the woman is guilty")
  run.final_result(1s, "That man is guilty.")
  run.final_result(1.2s, "And the woman is guilty.")
  expect run.screen_at(2.3s) == "is guilty / » That man"
  expect run.view_at(2.3s).waiting_words == 0
}

test "a correction is sent for leftover words that left long ago, as they last looked" {
  var run = Run(sending)
  run.partial(0s, "so now {guilty} {rest}")
  run.partial(8s, "so now then {revised}")
  expect run.final_result(9s, "So now then.").ends_with(" / » now then.")
  run.final_result(9.5s, revised)
  expect run.view_at(9.5s).waiting_words == 3
  expect run.screen_at(12s) == "» now then. / » man not guilty"
}
