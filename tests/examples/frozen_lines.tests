// What a frozen line takes from a later result, and what it keeps.

import captions { FrozenCorrections }
import ../support/run { showing }

test "a repair that fits is shown in place, but only when it's final" {
  var run = showing("we mist the last bus", line_width: 13)
  run.partial(1s, "we missed the last bus")
  expect run.screen_at(2s) == "~we ~mist ~the / ~last ~bus"
  expect run.final_result(3s, "we missed the last bus") == "we missed the / last bus"
}

test "a removed word leaves room, and nothing moves up into it" {
  var run = showing("we basically all go", line_width: 12)
  expect run.final_result(1s, "we all go") == "we / all go"
}

test "a missing word is put in only if there's room" {
  var roomy = showing("do go downstairs", line_width: 10)
  expect roomy.final_result(1s, "do not go downstairs") == "do not go / downstairs"

  var tight = showing("do go downstairs", line_width: 8)
  expect tight.final_result(1s, "do not go downstairs") == "do go ^ / downstairs"
  expect tight.captioner.transcript_text() == "Ana: do not go downstairs\n"
}

test "a repair that fits isn't held back by another that doesn't" {
  var run = showing("a cat on mars today", line_width: 13)
  expect run.final_result(1s, "a kitten on maps today") == "a #cat on maps / today"
}

test "a change across a line break is shown whole or not at all" {
  var fits = showing("we want ice cream now", line_width: 11)
  expect fits.final_result(1s, "we want I scream now") == "we want I / scream now"

  var too_long = showing("we want ice cream now", line_width: 11)
  expect too_long.final_result(1s, "we want icing sugar now") == "we want #ice / #cream now"
}

test "a word isn't taken off a frozen line to be put on the next" {
  var run = showing("we so left", line_width: 8)
  expect run.final_result(1s, "we left so") == "we #so / left"
}

test "a frozen word that the recognizer reorders isn't shown again" {
  var run = showing("I think we really should", line_width: 18)
  if each(false, true) {
    run.partial(1s, "I think we should really")
    expect run.screen_at(2s) == "~I ~think ~we ~really / ~should"
  }

  expect run.final_result(2s, "I think we should really go") == "I think we #really / should go"
  expect run.captioner.transcript_text() == "Ana: I think we should really go\n"
}

test "a reordered word moves along the open line" {
  var run = showing("we really should")
  expect run.final_result(1s, "we should really go") == "we should really go"
}

test "a move along a line is shown whole or not at all" {
  var roomy = showing("so we go afterward", line_width: 12)
  expect roomy.final_result(1s, "go so we afterward") == "go so we / afterward"

  var tight = showing("so we go afterward", line_width: 9)
  expect tight.final_result(1s, "then go so we afterward") == "so we #go ^ / afterward"
}

test "a dropped word that's said again is new speech" {
  (guess, settled, expected) = each<(Text, Text, Text)>(
    // It was misheard.
    ("not the cat on", "not a cat on the", "not #the cat / on the"),
    // A new word comes before it.
    ("not the cats", "not cats on the", "not #the / cats on the"),
    // It was a stammer.
    ("well I I think", "well I think I do", "well I #I / think I do"),
  )

  var run = showing(guess, line_width: 11)
  expect run.final_result(1s, settled) == expected
}

test "a word that an earlier result dropped is new speech when it comes again" {
  var run = showing("not the cats", line_width: 11)
  run.partial(1s, "not cats")
  expect run.final_result(1s, "not cats the") == "not #the / cats the"
}

test "a frozen word isn't shown again when it swaps places with a waiting one" {
  var run = showing("dollars and", line_width: 9)
  run.partial(1s, "dollars and cents")
  run.partial(1s, "cents and dollars")
  expect run.final_result(1s, "cents and dollars too") == "#dollars / and too"
}

test "a repair gets the whole reading time" {
  var run = showing("one too three", line_width: 7)
  expect run.final_result(2s, "one two three four") == "one two / three"
  expect run.screen_at(4s - 1us) == "one two / three"
  expect run.screen_at(4s) == "three / four"
}

test "confirming a line doesn't keep it up any longer" {
  var run = showing("one two three", line_width: 7)
  expect run.final_result(2s, "One two three four") == "one two / three"
  expect run.screen_at(3s) == "three / four"
}

test "the settings say which repairs a frozen line shows" {
  (choice, expected) = each<(FrozenCorrections, Text)>(
    (:nothing, "well #its #fine / already."),
    (:wording, "well it's mine / already."),
    (:everything, "Well, it's mine / already."),
  )

  var run = showing("well its fine already", line_width: 15, frozen_corrections: choice)
  expect run.final_result(1s, "Well, it's mine already.") == expected
}

test "a frozen line changes its speaker if all of it was someone else's" {
  var run = showing("not just yet", line_width: 8)
  expect run.final_result(1s, "Ben: not just yet") == "Ben: not just / Ben: yet"
}

test "a frozen line isn't split when the speaker turns out to change within it" {
  var run = showing("ready not yet", line_width: 9)
  expect run.final_result(1s, "ready Ben: not yet") == "ready #not / Ben: yet"
}

test "an earlier utterance on a frozen line keeps its speaker" {
  var run = showing("hi", line_width: 6)
  run.final_result(1s, "hi")
  run.partial(1s, "oh hello")
  run.screen_at(2s)
  expect run.final_result(2s, "Ben: oh hello") == "hi #oh / Ben: hello"
}

test "a frozen word isn't shown again when the words around it all change" {
  var run = showing("left now", line_width: 4)
  expect run.final_result(1s, "so we all left") == "left ^ / #now"
  expect run.view_at(1s).waiting_words == 0
}

test "a word is still the same word with a dash, an ellipsis or another script's full stop" {
  var run = showing("we must wait for it", line_width: 12)
  settled = each("wait—", "wait--", "...wait", "…wait", "wait۔", "wait።", "‹wait›", "【wait】")
  expect run.final_result(1s, "we must {settled} for it") == "we must wait / for it"
}

test "a dash that a word gains doesn't get a frozen word shown again" {
  var run = showing("so wait uh", line_width: 7)
  expect run.final_result(1s, "so now we wait— um") == "so wait ^ / um"
}
