// Words that a final result inserts too late to show.

import captions { FrozenCorrections, Settings }
import ../support/run { Run, settled, showing, standard }

test "a line that a word is missing from is marked by the final result, until it leaves" {
  var run = Run()
  run.partial(0s, "the jury found the man guilty of all charges")
  run.partial(0.6s, "the jury found the man not guilty of all charges")
  expect run.screen_at(0.9s) == "~the ~jury ~found ~the ~man ~guilty ~of / ~all ~charges"
  expect run.final_result(1s, "The jury found the man not guilty of all charges.")
    == "the jury found the man guilty of ^ / all charges."
  run.final_result(1.5s, "Ben: Thank you.")
  expect run.screen_at(2.2s) == "the jury found the man guilty of ^ / all charges."
  expect run.screen_at(2.3s) == "all charges. / Ben: Thank you."
}

test "an inserted word only leaves a mark if it can't be shown" {
  (frozen_corrections, expected) = each<(FrozenCorrections, Text)>(
    (:wording, "the jury found him not guilty of / everything."),
    (:nothing, "the jury found him guilty of ^ / everything."),
  )

  var run = Run(Settings { ..standard, frozen_corrections })
  run.partial(0s, "the jury found him guilty of everything")
  expect run.final_result(1s, "The jury found him not guilty of everything.") == expected
}

test "a replacement leaves no mark" {
  var run = Run()
  run.partial(0s, "the jury found the man guilty of all charges")
  expect run.final_result(1s, "The jury found the woman guilty of all charges.")
    == "the jury found the #man guilty of / all charges."
}

// A word that's inserted next to a replaced one is missing too, even from the open line.
test settled {
  9, "he is the man", "he was not the man" => "he #is the ^ / man"
  9, "he is the man", "he is really a man" => "he is #the / man ^"
}

// A word that's reordered stays where it was, so it isn't missing.
test settled {
  9, "we do not go on", "we do go not on" => "we do not / #go on"
  9, "not we do go on", "we do go not on" => "#not we do / go on"
  9, "we do not go", "go we do not stay"  => "we do not / #go"
}

// But the last words may be being carried over, unless the result goes on after them.
test settled {
  9, "we do not go", "go we do not" => "we do not ^ / #go"
}

// A word wasn't reordered if another took its place, and one word can't stand for two.
test settled {
  9, "not we do go on", "now we do go not on" => "#not we do / go on ^"
  9, "we do go not on", "not we do go now on" => "we do go ^ / #not on"
  9, "we do not go on", "go go we do not on"  => "we do not ^ / #go on"
}

test "a mark outlasts the repairs of later utterances" {
  var run = showing("he is the man", line_width: 9)
  run.final_result(1s, "he is really a man")
  run.partial(1s, "oh")
  expect run.screen_at(2s) == "he is #the / man ~oh ^"
  expect run.final_result(2s, "so") == "he is #the / man so ^"
}

test "a line that has left passes no mark on to the others" {
  var run = showing("do go up on to it", line_width: 5)
  expect run.screen_at(3s) == "~up ~on / ~to ~it"
  expect run.final_result(3s, "do not go up on to it") == "up on / to it"
}

test "a word is missing even if the words that are carried over have one like it" {
  var run = Run()
  run.partial(0s, "he was found guilty of the manslaughter he did not speak")
  expect run.final_result(1s, "He was found not guilty of the manslaughter.")
    == "he was found guilty of the ^ / manslaughter. #he #did #not #speak"
  expect run.final_result(1.5s, "He did not speak.")
    == "he was found guilty of the ^ / manslaughter. He did not speak."
}

test "a result's last word is missing if it's taken for one that's left over" {
  var run = showing("okay so we go on up now", line_width: 13)
  run.final_result(1s, "okay")
  expect run.final_result(1s, "so go now") == "okay so go / #on #up #now ^"
}
