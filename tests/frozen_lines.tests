import captions { FrozenCorrections }
import ./helpers { after_final, after_partial, after_waiting, showing }

test "a correction that fits is shown in place, but only when it's final" {
  var captioner = showing("we mist the last bus", line_width: 13)
  _ = after_partial(edit captioner, "we missed the last bus", 1s)
  expect after_waiting(edit captioner, 2s) == "~we ~mist ~the / ~last ~bus"
  expect after_final(edit captioner, "we missed the last bus", 3s) == "we missed the / last bus"
}

test "a removed word leaves room, and nothing moves up into it" {
  var captioner = showing("we basically all go", line_width: 12)
  expect after_final(edit captioner, "we all go", 1s) == "we / all go"
}

test "a missing word is put in only if there's room" {
  var roomy = showing("do go downstairs", line_width: 10)
  expect after_final(edit roomy, "do not go downstairs", 1s) == "do not go / downstairs"

  var tight = showing("do go downstairs", line_width: 8)
  expect after_final(edit tight, "do not go downstairs", 1s) == "do go ^ / downstairs"
  expect tight.transcript_text() == "Ana: do not go downstairs\n"
}

test "a correction that fits isn't held back by another that doesn't" {
  var captioner = showing("a cat on mars today", line_width: 13)
  expect after_final(edit captioner, "a kitten on maps today", 1s) == "a #cat on maps / today"
}

test "a change across a line break is shown whole or not at all" {
  var fits = showing("we want ice cream now", line_width: 11)
  expect after_final(edit fits, "we want I scream now", 1s) == "we want I / scream now"

  var too_long = showing("we want ice cream now", line_width: 11)
  expect after_final(edit too_long, "we want icing sugar now", 1s) == "we want #ice / #cream now"
}

test "a word isn't taken off a frozen line to be put on the next" {
  var captioner = showing("we so left", line_width: 8)
  expect after_final(edit captioner, "we left so", 1s) == "we #so / left"
}

test "a frozen word that the recognizer reorders isn't shown again" {
  var captioner = showing("I think we really should", line_width: 18)
  if each(false, true) {
    _ = after_partial(edit captioner, "I think we should really", 1s)
    expect after_waiting(edit captioner, 2s) == "~I ~think ~we ~really / ~should"
  }

  expect after_final(edit captioner, "I think we should really go", 2s)
    == "I think we #really / should go"
  expect captioner.transcript_text() == "Ana: I think we should really go\n"
}

test "a reordered word moves along the open line" {
  var captioner = showing("we really should")
  expect after_final(edit captioner, "we should really go", 1s) == "we should really go"
}

test "a move along a line is shown whole or not at all" {
  var roomy = showing("so we go afterward", line_width: 12)
  expect after_final(edit roomy, "go so we afterward", 1s) == "go so we / afterward"

  var tight = showing("so we go afterward", line_width: 9)
  expect after_final(edit tight, "then go so we afterward", 1s) == "so we #go ^ / afterward"
}

test "a dropped word that's said again is new speech" {
  (guess, settled, expected) = each<(Text, Text, Text)>(
    // It was misheard.
    ("not the cat on", "not a cat on the", "not #the cat / on the"),
    // A new word comes before it.
    ("not the cats", "not cats on the", "not #the / cats on the"),
    // It was a stammer.
    ("well I I think", "well I think I do", "well I #I / think I do"),
  )

  var captioner = showing(guess, line_width: 11)
  expect after_final(edit captioner, settled, 1s) == expected
}

test "a word that an earlier result dropped is new speech when it comes again" {
  var captioner = showing("not the cats", line_width: 11)
  _ = after_partial(edit captioner, "not cats", 1s)
  expect after_final(edit captioner, "not cats the", 1s) == "not #the / cats the"
}

test "a frozen word isn't shown again when it swaps places with a waiting one" {
  var captioner = showing("dollars and", line_width: 9)
  _ = after_partial(edit captioner, "dollars and cents", 1s)
  _ = after_partial(edit captioner, "cents and dollars", 1s)
  expect after_final(edit captioner, "cents and dollars too", 1s) == "#dollars / and too"
}

test "a correction gets the whole reading time" {
  var captioner = showing("one too three", line_width: 7)
  expect after_final(edit captioner, "one two three four", 2s) == "one two / three"
  expect after_waiting(edit captioner, 4s - 1us) == "one two / three"
  expect after_waiting(edit captioner, 4s) == "three / four"
}

test "confirming a line doesn't keep it up any longer" {
  var captioner = showing("one two three", line_width: 7)
  expect after_final(edit captioner, "One two three four", 2s) == "one two / three"
  expect after_waiting(edit captioner, 3s) == "three / four"
}

test "the settings say which corrections a frozen line shows" {
  (choice, expected) = each<(FrozenCorrections, Text)>(
    (:nothing, "well #its #fine / already."),
    (:wording, "well it's mine / already."),
    (:everything, "Well, it's mine / already."),
  )

  var captioner = showing("well its fine already", line_width: 15, frozen_corrections: choice)
  expect after_final(edit captioner, "Well, it's mine already.", 1s) == expected
}

test "a frozen line changes its speaker if all of it was someone else's" {
  var captioner = showing("not just yet", line_width: 8)
  expect after_final(edit captioner, "Ben: not just yet", 1s) == "Ben: not just / Ben: yet"
}

test "a frozen line isn't split when the speaker turns out to change within it" {
  var captioner = showing("ready not yet", line_width: 9)
  expect after_final(edit captioner, "ready Ben: not yet", 1s) == "ready #not / Ben: yet"
}

test "an earlier utterance on a frozen line keeps its speaker" {
  var captioner = showing("hi", line_width: 6)
  _ = after_final(edit captioner, "hi", 1s)
  _ = after_partial(edit captioner, "oh hello", 1s)
  _ = after_waiting(edit captioner, 2s)
  expect after_final(edit captioner, "Ben: oh hello", 2s) == "hi #oh / Ben: hello"
}

test "a frozen word isn't shown again when the words around it all change" {
  var captioner = showing("left now", line_width: 4)
  expect after_final(edit captioner, "so we all left", 1s) == "left ^ / #now"
  expect captioner.advance(1s).waiting_words == 0
}

test "a word is still the same word with a dash, an ellipsis or another script's full stop" {
  var captioner = showing("we must wait for it", line_width: 12)
  settled = each("wait—", "wait--", "...wait", "…wait", "wait۔", "wait።", "‹wait›", "【wait】")
  expect after_final(edit captioner, "we must {settled} for it", 1s) == "we must wait / for it"
}

test "such a mark doesn't get a frozen word shown again" {
  var captioner = showing("so wait uh", line_width: 7)
  expect after_final(edit captioner, "so now we wait— um", 1s) == "so wait ^ / um"
}
