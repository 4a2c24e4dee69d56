// Results that put fewer words in the place of the last ones shown, as "10:30am" for "ten thirty a
// m".

import captions { Settings }
import ../support/run { Run, showing }

const meet = "we will meet again at"

fn rewritten_as(few: Str) -> Run {
  var run = Run()
  run.partial(0s, "{meet} ten thirty a m")
  run.partial(1s, "{meet} {few}")
  expect run.screen_at(1s) == "~we ~will ~meet ~again ~at ~ten ~thirty / ~a ~m"
  run
}

test "the words after a rewriting are held back, counted and shown" {
  var run = rewritten_as("10:30am")
  run.partial(1.4s, "{meet} 10:30am unless")
  view = run.view_at(1.6s)
  expect view.waiting_words == 1 and view.lag == 0.2s
  expect run.second_line_at(1.7s) == "a m unless"
  run.partial(1.8s, "{meet} 10:30am unless it")
  run.partial(2.2s, "{meet} 10:30am unless it rains")
  expect run.second_line_at(2.5s) == "a m unless it rains"
  expect run.final_result(3s, "We will meet again at 10:30am unless it rains.")
    == "we will meet again at 10:30am / unless it rains."
}

test "new speech may repeat a word that a rewriting replaced" {
  var run = rewritten_as("10:30am")
  run.partial(1.4s, "{meet} 10:30am in a tent")
  expect run.second_line_at(1.7s) == "a m in a tent"
}

test "another speaker's words after a rewriting start a line" {
  var run = rewritten_as("10:30am")
  run.partial(3s, "{meet} 10:30am Ben: sounds good")
  expect run.screen_at(3.3s) == "~a ~m / Ben: ~sounds ~good"
}

test "nothing is shown twice when the recognizer goes back on a rewriting" {
  var run = rewritten_as("10:30am")
  run.partial(1.4s, "{meet} ten thirty a m sharp")
  expect run.second_line_at(1.7s) == "a m sharp"
}

test "a final result's new words follow a rewriting that's too late to show" {
  var run = Run()
  run.partial(0s, "the bill came to two thousand five hundred and twenty five dollars")
  run.partial(3s, "the bill came to $2,525")
  expect run.final_result(3.5s, "The bill came to $2,525 which nobody will pay.")
    == "#five #hundred #and #twenty #five / #dollars which nobody will pay."
}

test "a replaced word that's the first to be added is the same word coming back" {
  var run = Run()
  run.partial(0s, "we sold it for about twenty five dollars")
  run.partial(1s, "we sold it for about 25")
  run.partial(1.4s, "we sold it for about 25 dollars each")
  expect run.screen_at(1.7s) == "~we ~sold ~it ~for ~about ~twenty ~five / ~dollars ~each"
}

test "a word that a rewriting itself adds is taken for part of it" {
  var run = rewritten_as("10:30am unless")
  run.partial(1.4s, "{meet} 10:30am unless it")
  run.partial(1.8s, "{meet} 10:30am unless it rains")
  expect run.second_line_at(2.1s) == "a m it rains"
}

// Sends these endings a second apart, after "10:30am", and returns the second line.
fn after_endings(endings: List<Text>) -> Text { after_pauses(endings, 1s) }

// The same, but so quickly that the new words are still waiting when the next result comes.
fn after_quick_endings(endings: List<Text>) -> Text { after_pauses(endings, 0.1s) }

fn after_pauses(endings: [Text], pause: Duration) -> Text {
  var run = rewritten_as("10:30am")
  for ending in endings { run.partial(run.now + pause, "{meet} {ending}") }
  run.second_line_at(run.now + 1s)
}

// New speech is still new once some of it is showing, and whatever happens to the words before it.
test after_endings {
  ["10:30am in", "10:30am in a", "10:30am in a tent"]         => "a m in a tent"
  ["10:30am or ten thirty a m"]                               => "a m or ten thirty a m"
  ["about 10:30am in a tent"]                                 => "a m in a tent"
  ["10:45am", "10:45am in a tent"]                            => "a m in a tent"
  ["10:30am in", "10:30 am in a tent"]                        => "a m in a tent"
  ["10:30am in", "10:30am at", "10:30am at a cafe"]           => "a m in a cafe"
  ["", "10:30am in a tent"]                                   => "a m in a tent"
  ["ten thirty a m", "10:30am in a tent"]                     => "a m in a tent"
  ["10:30am in", "10:30am", "10:30am by a tent"]              => "a m in by a tent"
  ["10:30am in a", "10:30am", "10:30am in a", "10:30am a hm"] => "a m in a hm"
}

test after_quick_endings {
  ["10:30am in", "10:30 am in a tent"] => "a m in a tent"
  ["10:30am in", "in a tent"]          => "a m in a tent"
  ["10:30am in a", "10 thirty a m"]    => "a m"
}

// Words that come back aren't shown twice, and use up none of those after them.
test after_endings {
  ["10:30am thirty people"]                         => "a m people"
  ["10:30am m m"]                                   => "a m m"
  ["10:30am m m", "10:30am m m hm"]                 => "a m m hm"
  ["10:30am m", "10:30am maybe"]                    => "a m maybe"
  ["10:30 a m", "10:30 a m sharp"]                  => "a m sharp"
  ["10:30am a m sharp"]                             => "a m sharp"
  ["10:30am thirty a m", "10:30am dirty a m sharp"] => "a m sharp"
  ["10:30am in a", "10 thirty a m"]                 => "a m"
}

// A word that's come back can be rewritten along with those after it, and then come back again.
expect after_endings([
  "10:30am in", "10:30am", "10:30am in", "10:30am in my car", "10:30am by", "10:30am by in",
]) == "a m in"

// What a result has in the place of the few is all taken for their new version.
test after_endings {
  ["10:30 am", "10:30 am sharp"]                        => "a m sharp"
  ["10:45am unless", "10:45am unless it"]               => "a m it"
  ["10:45am unless", "10:45am", "10:45am unless"]       => "a m unless"
  ["10:45am unless it", "10:45am", "10:45am unless it"] => "a m unless it"
}

test "nothing is shown twice when a result stops at a repair for a moment" {
  var run = Run()
  run.partial(0s, "{meet} ten thirty a m")
  for ending in ["two fifteen a m", "two", "two", "two fifteen a m sharp"] {
    run.partial(run.now + 1s, "{meet} {ending}")
  }

  expect run.second_line_at(5s) == "a m sharp"
}

test "to move the last words earlier isn't to rewrite them" {
  var run = showing("a b c d e f", line_width: 5)
  run.partial(1s, "e f b c d a")
  run.partial(2s, "b c d a x e f")
  expect run.screen_at(9s) == "~a ~b ~c / ~d ~e ~f"
}

test "new speech is counted as waiting while the open line's rewriting is held back" {
  var run = Run()
  run.partial(0s, "so um twenty five dollars")
  run.partial(1s, "so um $25")
  run.partial(1.2s, "so um $25 for")
  expect run.view_at(1.2s).waiting_words == 1
  expect run.screen_at(1.3s) == "~so ~um ~$25"
  run.partial(1.4s, "so $25 for five")
  expect run.screen_at(1.7s) == "~so ~$25 ~for ~five"
}

test "a rewriting ends with its utterance" {
  var run = rewritten_as("10:30am")
  run.final_result(2s, "{meet} 10:30am")
  run.partial(3s, "10:30am a m")
  expect run.second_line_at(4s) == "a m 10:30am a m"
}

test "a rewriting that the open line has shown doesn't outdate a later word in its place" {
  var run = Run(Settings { line_width: 16, max_lines: 3 })
  if each(false, true) {
    run.partial(0s, "they are")
    run.partial(0.4s, "there")
  }

  run.partial(0.8s, "we should start with that one")
  run.partial(1.2s, "we Ben: yes")
  expect run.final_result(2s, "And we agree. Ben: Yes.")
    == "we #should #start ^ / #with #that #one / Ben: Yes. ^"
}

test "a rewriting that was never shown outdates no word once others are put in among its own" {
  var run = Run()
  run.partial(0s, "to the shop")
  run.partial(0.4s, "no no")
  run.partial(0.5s, "no I never went to the shop yesterday")
  expect run.final_result(2s, "Well no I never went to the shop yesterday")
    == "Well no I never went to the shop / yesterday"
}

test "nothing is shown twice when a guess is cut short and restored for the second time" {
  var run = Run()
  run.partial(0s, "our mayor met ten pupils at the new school on Monday morning")
  run.partial(1s, "our mayor met 10")
  run.partial(1.2s, "our mayor met 10 pupils at the new school on Monday morning")
  restored = "our mayor met 10 pupils at their old school on Monday morning"
  run.partial(1.4s, restored)
  run.partial(1.6s, "our mayor met 10 pupils at their")
  run.partial(1.8s, restored)
  expect run.final_result(3s, restored)
    == "our mayor met 10 pupils at their / old school on Monday morning"
}
