// Runs the package against made-up recognizers that tidy the words before their last one, while the
// speaker says the dropped words again.

import captions { Word }
import random
import ./session { new_word, with_breaks }

// Each word that's said has a text of its own. One that repeats another differs from it only in its
// punctuation.
type Recognizer { heard: List<Word> = [], dropped: List<Word> = [], said: Int = 0 }

// Puts fewer, as many or more words in the place of some before the last.
fn Recognizer.tidy(edit self, edit rng: random.Rng) {
  end = max(@heard.size - 1 - rng.below(3), 0)
  start = max(end - rng.below(8), 0)
  @dropped.extend(@heard[start..end])
  others = List.filled_by(rng.below(3), _ => new_word(edit rng, edit @said))
  @heard = @heard[..start] + others + @heard[end..]
}

// Adds a phrase that may repeat a run of dropped words, and returns it. Its last word is never a
// repeat, since the next phrase could then be words that were inserted before it (NOTES.md).
fn Recognizer.speak(edit self, edit rng: random.Rng) -> List<Word> {
  var phrase = List.filled_by(rng.below(2), _ => new_word(edit rng, edit @said))
  start = max(@dropped.size - rng.below(8), 0)
  for earlier in copy @dropped[start..].first_items(rng.below(6)) {
    phrase.push(Word { ..new_word(edit rng, edit @said), text: earlier.key() + "!".repeat(@said) })
  }

  phrase.push(new_word(edit rng, edit @said))
  @heard.extend(phrase)
  phrase
}

test "what a result adds is shown, even if it repeats words that were dropped" (seed: u64) {
  var rng = random.new(seed), recognizer = Recognizer {}
  var session = with_breaks(edit rng)
  for _ in 0..25 {
    for _ in 0..rng.below(3) {
      recognizer.tidy(edit rng)
      session.call(:partial, recognizer.heard, rng.below(5) * 150ms)
    }

    var added = List<Word>()
    for _ in 0..rng.below(2) {
      added += recognizer.speak(edit rng)
      session.call(:partial, recognizer.heard, rng.below(5) * 150ms)
    }

    added += recognizer.speak(edit rng)
    is_last = rng.below(8) == 0
    session.call(if is_last { :final_result } else { :partial }, recognizer.heard, 150ms)
    if is_last { recognizer = Recognizer { said: recognizer.said } }

    // Otherwise the next tidying finds some of these words still waiting.
    if rng.below(2) == 0 {
      session.catch_up()
      expect session.viewer.words_read().last_items(added.size) == added
    }
  }
}

test "after a rewriting that keeps the last words, the next result may repeat any word" (
  seed: u64,
) {
  var rng = random.new(seed), count = 0
  var session = with_breaks(edit rng)
  for _ in 0..10 {
    spoken = List.filled_by(3 + rng.below(12), _ => new_word(edit rng, edit count))
    session.call(:partial, spoken, 1s)
    session.catch_up()

    end = max(spoken.size - 1 - rng.below(3), 2)
    start = rng.below(end - 1)
    few = List.filled_by(1 + rng.below(end - start - 1), _ => new_word(edit rng, edit count))
    rewritten = spoken[..start] + few + spoken[end..]
    session.call(:partial, rewritten, 1s)

    said = spoken + few + [new_word(edit rng, edit count)]
    added = List.filled_by(1 + rng.below(6), _ => said[rng.below(said.size)])
    session.call(:partial, rewritten + added, rng.below(5) * 150ms)
    session.catch_up()
    expect session.viewer.words_read().last_items(added.size + 1) == spoken.last_items(1) + added
    session.finish(rewritten + added)
  }
}
