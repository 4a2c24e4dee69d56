// Words that a final result inserts too late to show.

import captions { Captioner, FrozenCorrections, Settings }
import ./helpers { Run, after_final, after_partial, after_waiting, showing }

test "a line that a word is missing from is marked by the final result, until it leaves" {
  var run = Run {}
  run.partial(0s, "the jury found the man guilty of all charges")
  run.partial(0.6s, "the jury found the man not guilty of all charges")
  expect run.screen_at(0.9s) == "~the ~jury ~found ~the ~man ~guilty ~of / ~all ~charges"
  expect run.final_result(1s, "The jury found the man not guilty of all charges.")
    == "the jury found the man guilty of ^ / all charges."
  _ = run.final_result(1.5s, "Ben: Thank you.")
  expect run.screen_at(2.2s) == "the jury found the man guilty of ^ / all charges."
  expect run.screen_at(2.3s) == "all charges. / Ben: Thank you."
}

test "an inserted word only leaves a mark if it can't be shown" {
  (frozen_corrections, expected) = each<(FrozenCorrections, Text)>(
    (:wording, "the jury found him not guilty of / everything."),
    (:nothing, "the jury found him guilty of ^ / everything."),
  )

  var run = Run { captioner: Captioner(Settings { line_width: 32, frozen_corrections }) }
  run.partial(0s, "the jury found him guilty of everything")
  expect run.final_result(1s, "The jury found him not guilty of everything.") == expected
}

test "a replacement leaves no mark" {
  var run = Run {}
  run.partial(0s, "the jury found the man guilty of all charges")
  expect run.final_result(1s, "The jury found the woman guilty of all charges.")
    == "the jury found the #man guilty of / all charges."
}

fn settled(guess: Text, final_result: Text) -> Text {
  var captioner = showing(guess, line_width: 9)
  after_final(edit captioner, final_result, 1s)
}

// A word that's inserted next to a replaced one is missing too, even from the open line.
test settled {
  "he is the man", "he was not the man" => "he #is the ^ / man"
  "he is the man", "he is really a man" => "he is #the / man ^"
}

// A word that's reordered stays where it was, so it isn't missing.
test settled {
  "we do not go on", "we do go not on" => "we do not / #go on"
  "not we do go on", "we do go not on" => "#not we do / go on"
  "we do not go", "go we do not stay"  => "we do not / #go"
}

// But the last words may be being carried over, unless the result goes on after them.
test settled {
  "we do not go", "go we do not" => "we do not ^ / #go"
}

// A word wasn't reordered if another took its place, and one word can't stand for two.
test settled {
  "not we do go on", "now we do go not on" => "#not we do / go on ^"
  "we do go not on", "not we do go now on" => "we do go ^ / #not on"
  "we do not go on", "go go we do not on"  => "we do not ^ / #go on"
}

test "a mark outlasts the corrections of later utterances" {
  var captioner = showing("he is the man", line_width: 9)
  _ = after_final(edit captioner, "he is really a man", 1s)
  _ = after_partial(edit captioner, "oh", 1s)
  expect after_waiting(edit captioner, 2s) == "he is #the / man ~oh ^"
  expect after_final(edit captioner, "so", 2s) == "he is #the / man so ^"
}

test "a line that has left passes no mark on to the others" {
  var captioner = showing("do go up on to it", line_width: 5)
  expect after_waiting(edit captioner, 3s) == "~up ~on / ~to ~it"
  expect after_final(edit captioner, "do not go up on to it", 3s) == "up on / to it"
}

test "a word is missing even if the words that are carried over have one like it" {
  var run = Run {}
  run.partial(0s, "he was found guilty of the manslaughter he did not speak")
  expect run.final_result(1s, "He was found not guilty of the manslaughter.")
    == "he was found guilty of the ^ / manslaughter. #he #did #not #speak"
  expect run.final_result(1.5s, "He did not speak.")
    == "he was found guilty of the ^ / manslaughter. He did not speak."
}

test "so is a result's last word, if it's taken for one that's left over" {
  var captioner = showing("okay so we go on up now", line_width: 13)
  _ = after_final(edit captioner, "okay", 1s)
  expect after_final(edit captioner, "so go now", 1s) == "okay so go / #on #up #now ^"
}
