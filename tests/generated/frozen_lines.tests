// Follows each word from frame to frame, to check that none leaves a frozen line for another.

import captions { Word }
import random
import ../support/guesses { any_word }
import ../support/session { Call, any_call, with_breaks }
import ../support/viewer { check_homes }

// No two words have the same text here, so the viewer can tell if one turns up somewhere else.
test "a word on a frozen line is never seen on another line" (seed: u64) {
  var rng = random.new(seed), heard = List<Word>(), homes = Map<Text, Int>()
  is_one_utterance = rng.below(2) == 0
  var session = with_breaks(edit rng)
  for n in 0..120 {
    word = any_word(edit rng, "w{n}")
    at = rng.below(heard.size + 1)
    match rng.below(8) {
      0 => heard.insert(at, word)
      1 => if at < heard.size { heard[at] = word }
      2 => if at < heard.size { _ = heard.remove(at) }
      3 => for edit earlier in heard[at..] { earlier.speaker = word.speaker }
      else => heard.push(word)
    }

    call = if is_one_utterance and n < 119 { :partial } else { any_call(edit rng) }
    check_homes(edit homes, session.call(call, heard, rng.below(5) * 150ms))
    if call is :final_result { heard.clear() }
  }
}

test "a frozen word isn't seen again when the recognizer reorders its words" (seed: u64) {
  var rng = random.new(seed), heard = List<Word>(), homes = Map<Text, Int>(), reordered = 0
  var session = with_breaks(edit rng)

  // Only the last 16 words that scrolled off are remembered as they were shown. So an utterance
  // either stays that short, or has each of its words reordered once and within a phrase.
  is_short = rng.below(2) == 0
  for n in 0..120 {
    call = if is_short and heard.size >= 14 { Call.final_result } else { any_call(edit rng) }
    if call is not :tick {
      if rng.below(4) == 0 {
        start = max(if is_short { 0 } else { reordered }, heard.size - rng.below(17))
        reordered = min(start + rng.below(if is_short { 17 } else { 8 }), heard.size)
        rng.shuffle(edit heard[start..reordered])
      }

      for count in 0..rng.below(3) { heard.push(any_word(edit rng, "w{n}-{count}")) }
    }

    check_homes(edit homes, session.call(call, heard, rng.below(5) * 150ms))
    if call is :final_result { (heard, reordered) = ([], 0) }
  }
}
