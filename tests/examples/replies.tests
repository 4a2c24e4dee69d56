// Results that replace or drop the last words shown, and then go on to another speaker.

import captions { Settings }
import ../support/run { Run, showing, untimed }

const meet = "we will meet again at"

fn after_ten_thirty() -> Run {
  var run = Run()
  run.partial(0s, "{meet} ten thirty a m")
  run
}

test "a reply follows a rewriting that comes in the same result" {
  var run = after_ten_thirty()
  expect run.final_result(1s, "We will meet again at 10:30am. Ben: Sounds good.")
    == "we will meet again at #ten #thirty / #a #m"
  expect run.view_at(1s).waiting_words == 2
  expect run.screen_at(2.3s) == "#a #m / Ben: Sounds good."
}

test "a reply follows words that were dropped, and they keep their speaker" {
  var run = after_ten_thirty()
  run.partial(1s, "{meet} ten")
  run.partial(1.4s, "{meet} ten Ben: no we will not")
  expect run.view_at(1.4s).waiting_words == 4
  run.final_result(2s, "We will meet again at ten. Ben: No we will not.")
  expect run.screen_at(2.3s) == "#a #m / Ben: No we will not."
}

test "words that only change their speaker aren't shown again" {
  var run = Run()
  run.partial(0s, "{meet} ten thirty sounds good")
  expect run.final_result(1s, "We will meet again at ten thirty. Ben: Sounds good.")
    == "we will meet again at ten thirty / Ben: Sounds good."
  expect run.view_at(1s).waiting_words == 0
}

test "a reply is a repair if that can be shown" {
  var open = showing("see you at um uh")
  open.partial(1s, "see you at Ben: sounds good")
  expect open.view_at(1s).waiting_words == 0
  expect open.screen_at(1.3s) == "~see ~you ~at / Ben: ~sounds ~good"

  var frozen = showing("see you um uh so", line_width: 7)
  expect frozen.screen_at(3s) == "~um ~uh / ~so"
  expect frozen.final_result(3s, "see you Ben: oh I see") == "Ben: oh I / Ben: see"
}

// Sends these endings three seconds apart, the last as the final result, and returns the screen.
fn after_replies(endings: List<Text>) -> Text {
  var run = after_ten_thirty()
  for ending in endings[..endings.size - 1] { run.partial(run.now + 3s, "{meet} {ending}") }
  run.final_result(run.now + 3s, "{meet} {endings[endings.size - 1]}")
  run.screen_at(run.now + 2s)
}

// A reply goes on like any other speech, and may then repeat a replaced word or be repaired.
test after_replies {
  ["10:30am Ben: in", "10:30am Ben: in a tent"]                => "#a #m / Ben: in a tent"
  ["ten Ben: in", "ten Ben: in a tent"]                        => "#a #m / Ben: in a tent"
  ["10:30am Ben: sound", "10:30am Ben: sounds good"]           => "#a #m / Ben: sounds good"
  ["10:30am Ben: sound", "10:45am Ben: sounds good"]           => "#a #m / Ben: sounds good"
  ["ten Ben: so", "ten Ben: so m", "ten Ben: so m thirty a m"] => "#a #m / Ben: so m thirty a m"
  ["ten Ben: no we", "ten Ben: oh we"]                         => "#a #m / Ben: oh we"
}

// It may come after an earlier rewriting, or after the replier's own first words.
test after_replies {
  ["10:30am", "10:30am so", "10:30am Ben: it's a", "10:30am Ben: it's a deal"] => "#a #m #so / Ben: it's a deal"
  ["ten thirty a m Ben: sound", "10:30am Ben: sounds good"]                    => "#a #m / Ben: sounds good"
  ["ten thirty a m Ben: so", "10:30am Ben: oh Ana: yes"]                       => "Ben: #so / yes"
}

// Nothing is shown twice if the dropped words come back, under either name.
test after_replies {
  ["ten Ben: no", "ten thirteen a m"]   => "a m / Ben: #no"
  ["ten Ben: no", "ten Ben: dirty a m"] => "Ben: a m / Ben: #no"
}

// What may be a change of label is still taken for one.
test after_replies {
  ["10:30am Ben: what a plan"] => "we will meet again at #ten #thirty / Ben: a plan"
  ["Ben: ten 30"]              => "we will meet again at #ten #thirty / #a #m"
}

test "a line that's only in a reply's way doesn't get its speaker's name" {
  var run = untimed(Settings { line_width: 9, max_lines: 3, hold_time: 0s })
  run.partial(0s, "see you um uh er Ben: fine")
  expect run.final_result(1s, "see you Ben: absolutely perfectly fine")
    == "see you / #um #uh #er / Ben: fine"
}

test "a reply may take the place of all that was shown" {
  var run = showing("um so uh er", line_width: 5)
  run.partial(1s, "Ben: yes")
  expect run.screen_at(3s) == "~uh ~er / Ben: ~yes"
}

test "a speaker may reply again once her own words have been dropped" {
  var run = untimed(Settings { line_width: 7, max_lines: 9, hold_time: 0s })
  for text in ["see you um uh er", "see you Ben: oh no no no", "see you all at ten"] {
    run.partial(0s, text)
  }

  expect run.screen_at(9s).ends_with("Ben: ~no ~no / ~all ~at / ~ten")
}

test "a reply that was already waiting keeps its place in the lag" {
  var run = after_ten_thirty()
  run.partial(1s, "{meet} ten thirty a m Ben: sound")
  run.partial(1.5s, "{meet} 10:30am Ben: sounds good")
  view = run.view_at(2s)
  expect view.waiting_words == 2 and view.lag == 1s
}

test "a guess that's cut short for a moment doesn't turn repairs into a reply" {
  var run = Run()
  run.partial(0s, "we meet at ten thirty on Monday")
  run.wipe(3s)
  revised = "we meet Ben: oh Ana: yes"
  run.partial(3.5s, "{revised} on Monday")
  if each(false, true) { run.partial(4s, revised) }
  run.partial(4.5s, "{revised} on Monday morning")
  expect run.screen_at(9s) == "~morning"
}
