// Checks that the rules hold for any recognizer, and that its new speech is shown once and in
// order.

import captions { Word }
import random
import ../support/guesses { any_word, plain, revise }
import ../support/session { any_call, with_breaks }

const few_words: List<Text> = ["the", "The", "the,", "a", "no", "No!", "", "?"]

test "the rules hold however wildly the recognizer revises" (seed: u64) {
  var rng = random.new(seed), heard = List<Word>()
  var session = with_breaks(edit rng)
  for _ in 0..80 {
    word = any_word(edit rng, few_words[rng.below(few_words.size)])
    at = rng.below(heard.size + 1)
    match rng.below(10) {
      0 => heard.truncate(at)
      1 => rng.shuffle(edit heard)
      2 => heard.insert(at, word)
      3 => if at < heard.size { heard[at] = word }
      4 => for edit earlier in heard[at..] { earlier.speaker = word.speaker }
      else => heard.push(word)
    }

    call = any_call(edit rng)
    session.call(call, heard, rng.below(5) * 150ms)
    if call is :final_result { heard.clear() }
  }

  session.finish(heard)
}

test "every word is shown once and in order if the recognizer only adds to its guess" (seed: u64) {
  var rng = random.new(seed), heard = List<Word>()
  var session = with_breaks(edit rng)
  for _ in 0..80 {
    for _ in 0..rng.below(4) {
      heard.push(any_word(edit rng, few_words[rng.below(few_words.size)]))
    }

    call = any_call(edit rng)
    session.call(call, heard, rng.below(5) * 150ms)
    if call is :final_result { heard.clear() }
  }

  session.finish(heard)
  expect session.viewer.words_read() == session.finals.flat_map(utterance => utterance.words)
  expect session.viewer.has_had_no_correction()
}

// Returns where a result's words can only be new speech. That's after the last one that the viewer
// has read, and after as many more as could be repairs of what was read since. `passed_over`
// collects the words that a later one was shown without.
fn new_speech_start(heard: [Text], read_so_far: [Text], edit passed_over: Set<Text>) -> Int {
  start = 1 + (heard.find_last_where(word => read_so_far.has(word)) else -1)
  gone = read_so_far.size - 1 - (read_so_far.find_last_where(word => heard.has(word)) else -1)
  passed_over.extend(heard[..start].filter(word => not read_so_far.has(word)))

  // More than 16 words back, a repair may also be of a word that was passed over.
  min(start + gone + (if gone > 16 { passed_over.size } else { 0 }), heard.size)
}

test "new speech is shown once and in order, however the words before it are revised" (seed: u64) {
  var rng = random.new(seed), heard = List<Word>(), owed = Set<Text>(), passed_over = Set<Text>()
  length = 5 + rng.below(100)
  var session = with_breaks(edit rng)
  for n in 0..100 {
    utterance = "u{session.finals.size}w"
    for change in 0..rng.below(4) {
      word = any_word(edit rng, "{utterance}{n}-{change}")
      revise(edit heard, edit rng, word)
    }

    read_so_far = session.viewer.words_read().map(plain).filter(text => text.starts_with(utterance))
    texts = heard.map(plain)
    owed.extend(texts[new_speech_start(texts, read_so_far, edit passed_over)..])
    is_last = rng.below(length) == 0
    session.call(if is_last { :final_result } else { :partial }, heard, rng.below(5) * 150ms)
    if is_last { (heard, passed_over) = ([], Set()) }
  }

  session.finish(heard)
  said = session.finals.flat_map(utterance => utterance.words.map(plain))
  shown = session.viewer.words_read().map(plain)
  expect shown.filter(word => said.has(word))
    == said.filter(word => owed.has(word) or shown.has(word))
}
