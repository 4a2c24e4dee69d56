// Checks the words' statuses against the final results of recognizers that revise.

import captions { Word }
import random
import ../support/guesses { any_word, plain, revise }
import ../support/session { any_call, with_breaks }

fn meaning(word: Word) -> (Text, Text) { (word.speaker, plain(word)) }

// No two words have the same text here, so it's clear which ones a final result agrees with.
test "a word is confirmed if the final result has it, and outdated if it doesn't" (seed: u64) {
  var rng = random.new(seed), heard = List<Word>()
  var session = with_breaks(edit rng)
  for n in 0..100 {
    word = any_word(edit rng, "w{n}")
    revise(edit heard, edit rng, word)
    call = any_call(edit rng)
    view = session.call(call, heard, rng.below(5) * 150ms)
    if call is :final_result { heard.clear() }

    said = session.finals.flat_map(utterance => utterance.words.map(meaning))
    for shown in view.lines.flat_map(line => line.words) {
      expect (shown.status is :confirmed) == said.has(meaning(shown.word))
      if shown.status is :outdated { expect not heard.map(plain).has(plain(shown.word)) }
    }
  }
}

// Each utterance has three words of its own, which it repeats and reorders.
test "the confirmed words can be read off the final results, in order" (seed: u64) {
  var rng = random.new(seed), heard = List<Word>()
  var session = with_breaks(edit rng)
  for _ in 0..100 {
    word = any_word(edit rng, "u{session.finals.size}w{rng.below(3)}")
    if rng.below(12) == 0 { rng.shuffle(edit heard) } else { revise(edit heard, edit rng, word) }
    call = any_call(edit rng)
    session.call(call, heard, rng.below(5) * 150ms)
    if call is :final_result { heard.clear() }
  }

  session.finish(heard)
  said = session.finals.flat_map(utterance => utterance.words.map(meaning))
  var passed = 0
  for shown in session.viewer.shown_words() {
    if shown.status is not :confirmed { continue }
    while passed < said.size and said[passed] != meaning(shown.word) { passed += 1 }
    expect passed < said.size
    passed += 1
  }
}
