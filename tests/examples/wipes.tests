// Wiping the screen for a break.

import captions { Delay, Settings, TimeWentBack }
import ../support/run { Run, script, sending, standard }

test "a wipe empties the screen, and the line numbers go on" {
  var run = Run(Settings { ..standard, clear_after: each<Delay?>(5s, none) })
  run.final_result(0s, "We will be right back.")
  expect run.wipe(3s) == ""
  expect run.final_result(4s, "Welcome back.") == "Welcome back."
  expect run.view_at(4s).lines[0].number == 1
  expect run.captioner.transcript.map(each => each.words)
    == [script("We will be right back."), script("Welcome back.")]
}

const verdict =
  "The jury found the man guilty of all charges and the judge thanked them for their work."

test "a wipe doesn't wait for the pace of scrolling, and the waiting words appear at once" {
  var run = Run(Settings { ..standard, time_per_word: 0.5s })
  expect run.final_result(0s, verdict)
    == "The jury found the man guilty of / all charges and the judge"
  expect run.view_at(0s).waiting_words == 5
  expect run.wipe(2.5s) == "thanked them for their work."
  expect run.view.lines[0].number == 2 and run.view.waiting_words == 0
}

test "the utterance goes on after a wipe, without the wiped words" {
  var run = Run()
  run.partial(0s, "we will start with the budget")
  expect run.wipe(3s) == ""
  run.partial(3.5s, "we will start with the budget for next year")
  expect run.screen_at(3.8s) == "~for ~next ~year"
  expect run.final_result(4s, "We will start with the budget for next year.") == "for next year."
  expect run.captioner.transcript_text() == "Ana: We will start with the budget for next year.\n"
}

test "words that are being held back at a wipe appear when they would have" {
  var run = Run()
  run.partial(0s, "we will start")
  run.partial(2.9s, "we will start with the budget")
  expect run.wipe(3s) == ""
  expect run.view.waiting_words == 3 and run.view.lag == 0.1s
  expect run.screen_at(3.1s) == ""
  expect run.screen_at(3.2s) == "~with ~the ~budget"
}

test "a held change comes too late once its line is wiped" {
  var run = Run()
  run.partial(0s, "good mourning")
  run.partial(2.9s, "good morning everyone")
  expect run.wipe(3s) == ""
  expect run.view.waiting_words == 1
  expect run.screen_at(3.2s) == "~everyone"
}

test "a word that was only waiting behind a held change appears at once after a wipe" {
  var run = Run()
  run.partial(0s, "good mourning")
  run.partial(2.7s, "good mourning everyone")
  run.partial(2.9s, "good morning everyone")
  expect run.wipe(3s) == "~everyone"
}

test "a final result that disagrees with a wiped line sends a correction, which can be wiped too" {
  var run = Run(sending)
  run.partial(0s, "the man is guilty")
  expect run.wipe(3s) == ""
  expect run.final_result(4s, "The man is not guilty.") == "» is not guilty."
  expect run.wipe(7s) == ""
  expect run.view.corrections_given_up == 0
}

test "with corrections off, a final result that disagrees with a wiped line shows nothing" {
  var run = Run()
  run.partial(0s, "the man is guilty")
  expect run.wipe(3s) == ""
  expect run.final_result(4s, "The man is not guilty.") == ""
  expect run.screen_at(6.9s) == "" and run.wipe(7s) == ""
}

test "a correction that has begun is shown to its end after a wipe" {
  var run = Run(Settings { ..sending, line_width: 8, max_lines: 1, time_per_word: 1h })
  run.partial(0s, "he is in")
  run.wipe(3s)
  expect run.final_result(4s, "he is not yet in") == "» is not"
  expect run.wipe(20s) == "» yet in"
}

test "a wipe of an empty screen only lets time pass, and one whose time goes back fails" {
  var run = Run()
  expect run.wipe(0s) == ""
  expect run.final_result(1s, "Hello.") == "Hello."
  expect run.view_at(4s).lines[0].number == 0
  expect run.wipe(3.5s) fails TimeWentBack { now: 3.5s, latest: 4s }
  expect run.screen_at(4.1s) == "Hello." and not run.view_at(4.1s).lines[0].is_frozen
}

test "leftover words aren't shown again after a wipe, whether or not they've left yet" {
  var run = Run()
  run.partial(0s, "{"so ".repeat(10)}we will start")
  run.final_result(2s, "so ".repeat(10))
  run.wipe(each(2s, 3s))
  run.partial(run.now + 0.1s, "we will start now")
  expect run.screen_at(4.1s) == "~now"
}

test "a wiped line still gets its minimum reading time, and no more" {
  var run = Run(Settings { ..standard, time_per_word: 1h, clear_after: none })
  run.final_result(0s, "We will be right back.")
  expect run.wipe(each(0s, 1s)) == "We will be right back."
  expect run.screen_at(1.9s) == "We will be right back."
  expect run.screen_at(2s) == ""
}

test "only the lines that haven't been read outlast a wipe, and take no more words" {
  var run = Run()
  run.final_result(0s, "Ben: Thank you.")
  run.partial(2s, "we will")
  expect run.wipe(3s) == "~we ~will"
  run.partial(3.1s, "we will start")
  expect run.screen_at(4.2s) == "~we ~will / ~start"
  expect run.screen_at(4.3s) == "~start"
}

test "a wiped line that has been read waits for one above it that hasn't" {
  var run = Run()
  run.partial(0s, "the jury found the man guilty of all charges")
  run.final_result(3s, "the jury found the men guilty of all charges")
  expect run.wipe(4s) == "the jury found the men guilty of / all charges"
  expect run.screen_at(5s) == ""
}

test "a wiped line leaves on time while a change to a later one is being held back" {
  var run = Run()
  run.final_result(0s, "Hello.")
  run.wipe(1s)
  run.partial(1s, "good mourning")
  run.partial(1.9s, "good morning")
  expect run.screen_at(2s) == "~good ~mourning"
  expect run.screen_at(2.2s) == "~good ~morning"
}

// A result for this line comes while it's still up, and would fit on it.
fn after_early_wipe(final_result: Text) -> Text {
  var run = Run(Settings { ..sending, frozen_corrections: :everything })
  run.partial(0s, "the man is guilty")
  run.wipe(1s)
  screen = run.final_result(2s, final_result)
  expect run.view_at(2.3s).lines.all(line => line.number > 0)
  screen
}

// A wiped line takes no repair, but says that it's wrong.
test after_early_wipe {
  "The man is not guilty."   => "the man is guilty ^ / » is not guilty."
  "The men are guilty."      => "the #man #is guilty / » The men are guilty."
  "The man is guilty again." => "the man is guilty / again."
  "Ben: the man is guilty"   => "#the #man #is #guilty"
}

test "a word that was waiting to move along a wiped line isn't shown again" {
  var run = Run()
  run.partial(0s, "we really should")
  run.partial(2.9s, "we should really go")
  run.wipe(3s)
  expect run.view.waiting_words == 1
  expect run.screen_at(3.2s) == "~go"
  expect run.final_result(4s, "We should really go on.") == "go on."
}

test "a moved word that has already been taken off the wiped line still appears" {
  var run = Run(Settings { line_width: 16, max_lines: 1 })
  run.partial(0s, "we really should")
  run.partial(1s, "we shouldn't've really")
  expect run.screen_at(1.3s) == "~we ~shouldn't've"
  run.wipe(2s)
  expect run.screen_at(3.3s) == "~really"
}

test "a reply that was being held back as a change to a wiped line is new speech" {
  var run = Run()
  run.partial(0s, "see you at um uh")
  run.partial(2.9s, "see you at Ben: sounds good then")
  expect run.wipe(3s) == ""
  expect run.view.waiting_words == 3 and run.view.lag == 0.1s
  expect run.screen_at(3.1s) == ""
  expect run.screen_at(3.2s) == "Ben: ~sounds ~good ~then"
  expect run.final_result(4s, "See you at Ben: Sounds good then, Ana.")
    == "Ben: Sounds good then, Ana."
}

test "what follows a reply that a wipe made new speech is shown, even a replaced word" {
  var run = Run()
  run.partial(0s, "at ten thirty a m")
  run.partial(2.9s, "at 10:30am Ben: in")
  run.wipe(3s)
  expect run.final_result(4s, "at 10:30am Ben: in a tent") == "Ben: in a tent"
}
