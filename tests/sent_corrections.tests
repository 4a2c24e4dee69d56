// Corrections that are sent on lines of their own, when the right words came too late.

import captions { Captioner, Settings }
import ./helpers { Run, script }

const sending = Settings { line_width: 32, correction_time_limit: 10s }

fn run_with(settings: Settings) -> Run { Run { captioner: Captioner(settings) } }

const guilty = "the jury found the man guilty of all charges"
const not_guilty = "The jury found the man not guilty of all charges."

fn after_verdict(settings: Settings) -> Run {
  var run = run_with(settings)
  run.partial(0s, guilty)
  expect run.final_result(1s, not_guilty) == "the jury found the man guilty of ^ / all charges."
  run
}

test "a word that came too late is sent with its neighbors, on a frozen line of its own" {
  var run = after_verdict(sending)
  expect run.view_at(1s).waiting_words == 3 and run.view_at(2.2s).lag == 1.2s
  expect run.screen_at(2.3s) == "all charges. / » man not guilty"
  expect run.view_at(2.3s).lines.all(line => line.is_frozen)
  _ = run.final_result(2.5s, "Thank you.")
  expect run.screen_at(3s) == "» man not guilty / Thank you."
  expect run.captioner.transcript.map(each => each.words)
    == [script(not_guilty), script("Thank you.")]
}

test "corrections are off by default" {
  var run = after_verdict(Settings { line_width: 32 })
  expect run.view_at(1s).waiting_words == 0
  expect run.screen_at(3s) == "the jury found the man guilty of ^ / all charges."
}

test "a line that left long ago is compared as it last looked" {
  rest = "and the judge thanked them for their work over the past three weeks"
    + " and said that they were free to go home to their families"
  revised = "the jury found the man not guilty of all charges {rest}"
  var run = run_with(sending)
  run.partial(0s, "{guilty} {rest}")
  run.partial(8s, revised)
  expect run.view_at(8s).waiting_words == 0
  expect run.final_result(9s, revised) == "to their families / » man not guilty"
}

test "nothing is sent for what's put right in place, or for a change of case" {
  var run = run_with(sending)
  run.partial(0s, guilty)
  expect run.final_result(1s, "The jury found the woman guilty of all ten charges.")
    == "the jury found the #man guilty of / all ten charges."
  expect run.view_at(1s).waiting_words == 3
  expect run.screen_at(2.3s) == "all ten charges. / » the woman guilty"
  expect run.view_at(2.3s).waiting_words == 0
}

test "a correction comes after its result's own words, under its own speaker's name" {
  var run = run_with(sending)
  run.partial(0s, "we will meet again at ten thirty a m")
  _ = run.final_result(1s, "We will meet again at 10:30am. Ben: Sounds good.")
  expect run.view_at(1s).waiting_words == 4
  expect run.screen_at(2.3s) == "#a #m / Ben: Sounds good."
  expect run.screen_at(2.7s) == "Ben: Sounds good. / » at 10:30am."
}

test "corrections come in order, each on a new line, and before later speech" {
  var run = run_with(Settings { ..sending, max_lines: 5, frozen_corrections: :nothing })
  run.partial(0s, guilty)
  _ = run.final_result(1s, "A jury found the man not guilty of all charges.")
  expect run.final_result(1s, "Thank you.")
    == "#the jury found the man guilty of ^ / all charges. / » A jury / » man not guilty / Thank you."
}

test "two speakers' corrections that touch don't share a line" {
  var run = run_with(Settings { ..sending, max_lines: 5, frozen_corrections: :nothing })
  run.partial(0s, "are you thirsty Ben: know thanks Ana: fine")
  expect run.final_result(1s, "Are you Thursday? Ben: No thanks. Ana: fine")
    == "are you #thirsty / Ben: #know thanks / fine / » you Thursday? / » Ben: No thanks."
}

test "a correction is cleared in a silence like any line" {
  var run = after_verdict(sending)
  expect run.screen_at(7.2s) == "all charges. / » man not guilty"
  expect run.screen_at(7.3s) == "» man not guilty"
  expect run.screen_at(7.9s) == ""
}
