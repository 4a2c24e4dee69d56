// Most generated tests wipe the screen now and then. This one aims its wipes at an awkward moment.

import captions { Word }
import random
import ../support/guesses { any_word, plain }
import ../support/session { any_session }

// A word that's moving along the open line is showing there and waiting too.
test "a wipe neither loses nor repeats a word while the recognizer reorders them" (seed: u64) {
  var rng = random.new(seed), in_doubt = Set<Text>()
  var session = any_session(edit rng)
  for utterance in 0..10 {
    var heard = List<Word>()
    for n in 0..1 + rng.below(3) {
      for count in 0..1 + rng.below(4) {
        heard.push(Word { ..any_word(edit rng, "{utterance}-{n}-{count}"), speaker: "Ana" })
      }

      session.call(:partial, heard, 0s)
      session.catch_up()

      // One of the last words moves to the end, and the speaker may go on.
      heard.push(heard.remove(max(heard.size - 1 - rng.below(4), 0)))
      if rng.below(2) == 0 {
        heard.push(Word { ..any_word(edit rng, "{utterance}-{n}"), speaker: "Ana" })
      }

      for _ in 0..1 + rng.below(2) {
        // A new word that isn't waiting may have been taken for a moved one's repair
        // (README.md).
        if session.call(:partial, heard, rng.below(3) * 100ms).waiting_words == 0 {
          in_doubt.add("{utterance}-{n}")
        }
      }

      session.call(:wipe, [], rng.below(3) * 100ms)
    }

    session.finish(heard)
  }

  said = session.finals.flat_map(utterance => utterance.words.map(plain))
  shown = session.viewer.words_read().map(plain)
  expect shown.sorted() == said.filter(text => shown.has(text) or not in_doubt.has(text)).sorted()
}
