// Results that put fewer words in the place of the last ones shown, as "10:30am" for "ten thirty a
// m".

import captions { Captioner, Settings, View }
import ./helpers { drawn, script }

// A captioner with the default settings, and a timer that lets time pass every 0.1s.
type Run { captioner: Captioner = Captioner(Settings { line_width: 32 }), now: Duration = 0s }

fn Run.view_at(edit self, time: Duration) -> View {
  while @now < time {
    @now += 0.1s
    _ = @captioner.advance(@now)
  }

  @captioner.advance(time)
}

fn Run.screen_at(edit self, time: Duration) -> Text { drawn(@view_at(time)) }

fn Run.second_line_at(edit self, time: Duration) -> Text { @view_at(time).lines[1].text() }

fn Run.partial(edit self, time: Duration, text: Str) {
  _ = @view_at(time)
  _ = @captioner.add_partial(script(text), time)
}

fn Run.final_result(edit self, time: Duration, text: Str) -> Text {
  _ = @view_at(time)
  drawn(@captioner.add_final(script(text), time))
}

const meet = "we will meet again at"

fn rewritten_as(few: Str) -> Run {
  var run = Run {}
  run.partial(0s, "{meet} ten thirty a m")
  run.partial(1s, "{meet} {few}")
  expect run.screen_at(1s) == "~we ~will ~meet ~again ~at ~ten ~thirty / ~a ~m"
  run
}

test "the words after a rewriting are held back, counted and shown" {
  var run = rewritten_as("10:30am")
  run.partial(1.4s, "{meet} 10:30am unless")
  view = run.view_at(1.6s)
  expect view.waiting_words == 1 and view.lag == 0.2s
  expect run.second_line_at(1.7s) == "a m unless"
  run.partial(1.8s, "{meet} 10:30am unless it")
  run.partial(2.2s, "{meet} 10:30am unless it rains")
  expect run.second_line_at(2.5s) == "a m unless it rains"
  expect run.final_result(3s, "We will meet again at 10:30am unless it rains.")
    == "we will meet again at 10:30am / unless it rains."
}

test "new speech may repeat a replaced word" {
  var run = rewritten_as("10:30am")
  run.partial(1.4s, "{meet} 10:30am in a tent")
  expect run.second_line_at(1.7s) == "a m in a tent"
}

test "another speaker's words after a rewriting start a line" {
  var run = rewritten_as("10:30am")
  run.partial(3s, "{meet} 10:30am Ben: sounds good")
  expect run.screen_at(3.3s) == "~a ~m / Ben: ~sounds ~good"
}

test "nothing is shown twice when the recognizer goes back on a rewriting" {
  var run = rewritten_as("10:30am")
  run.partial(1.4s, "{meet} ten thirty a m sharp")
  expect run.second_line_at(1.7s) == "a m sharp"
}

test "a final result's new words follow a rewriting that's too late to show" {
  var run = Run {}
  run.partial(0s, "the bill came to two thousand five hundred and twenty five dollars")
  run.partial(3s, "the bill came to $2,525")
  expect run.final_result(3.5s, "The bill came to $2,525 which nobody will pay.")
    == "#five #hundred #and #twenty #five / #dollars which nobody will pay."
}

test "a replaced word that's the first to be added is the same word coming back" {
  var run = Run {}
  run.partial(0s, "we sold it for about twenty five dollars")
  run.partial(1s, "we sold it for about 25")
  run.partial(1.4s, "we sold it for about 25 dollars each")
  expect run.screen_at(1.7s) == "~we ~sold ~it ~for ~about ~twenty ~five / ~dollars ~each"
}

test "a word that the rewriting itself adds is taken for part of it" {
  var run = rewritten_as("10:30am unless")
  run.partial(1.4s, "{meet} 10:30am unless it")
  run.partial(1.8s, "{meet} 10:30am unless it rains")
  expect run.second_line_at(2.1s) == "a m it rains"
}
