// Runs the package against made-up recognizers that drop words, while the speaker says them again.

import captions { Word }
import random
import ../support/guesses { any_word, new_word }
import ../support/run { drawn }
import ../support/session { Call, with_breaks }

// Each word that's said has a text of its own. One that repeats another differs from it only in its
// punctuation.
type Recognizer { heard: List<Word> = [], dropped: List<Word> = [], said: Int = 0 }

// Puts fewer, as many or more words in the place of some before the last.
fn Recognizer.tidy(edit self, edit rng: random.Rng) {
  end = max(@heard.size - 1 - rng.below(3), 0)
  start = max(end - rng.below(8), 0)
  @dropped.extend(@heard[start..end])
  others = List.filled_by(rng.below(3), _ => new_word(edit rng, edit @said))
  @heard = @heard[..start] + others + @heard[end..]
}

// Adds a phrase that may repeat a run of dropped words, and returns it. Its last word is never a
// repeat, since the next phrase could then be words that were inserted before it (NOTES.md).
fn Recognizer.speak(edit self, edit rng: random.Rng) -> List<Word> {
  var phrase = List.filled_by(rng.below(2), _ => new_word(edit rng, edit @said))
  start = max(@dropped.size - rng.below(8), 0)
  for earlier in copy @dropped[start..].first_items(rng.below(6)) {
    phrase.push(Word { ..new_word(edit rng, edit @said), text: earlier.key() + "!".repeat(@said) })
  }

  phrase.push(new_word(edit rng, edit @said))
  @heard.extend(phrase)
  phrase
}

test "what a result adds is shown, even if it repeats words that were dropped" (seed: u64) {
  var rng = random.new(seed), recognizer = Recognizer {}
  var session = with_breaks(edit rng)
  for _ in 0..25 {
    for _ in 0..rng.below(3) {
      recognizer.tidy(edit rng)
      session.call(:partial, recognizer.heard, rng.below(5) * 150ms)
    }

    var added = List<Word>()
    for _ in 0..rng.below(2) {
      added += recognizer.speak(edit rng)
      session.call(:partial, recognizer.heard, rng.below(5) * 150ms)
    }

    added += recognizer.speak(edit rng)
    is_last = rng.below(8) == 0
    session.call(if is_last { :final_result } else { :partial }, recognizer.heard, 150ms)
    if is_last { recognizer = Recognizer { said: recognizer.said } }

    // Otherwise the next tidying finds some of these words still waiting.
    if rng.below(2) == 0 {
      session.catch_up()
      expect session.viewer.words_read().last_items(added.size) == added
    }
  }
}

test "after a rewriting that keeps the last words, the next result may repeat any word" (
  seed: u64,
) {
  var rng = random.new(seed), count = 0
  var session = with_breaks(edit rng)
  for _ in 0..10 {
    spoken = List.filled_by(3 + rng.below(12), _ => new_word(edit rng, edit count))
    session.call(:partial, spoken, 1s)
    session.catch_up()

    end = max(spoken.size - 1 - rng.below(3), 2)
    start = rng.below(end - 1)
    few = List.filled_by(1 + rng.below(end - start - 1), _ => new_word(edit rng, edit count))
    rewritten = spoken[..start] + few + spoken[end..]
    session.call(:partial, rewritten, 1s)

    said = spoken + few + [new_word(edit rng, edit count)]
    added = List.filled_by(1 + rng.below(6), _ => said[rng.below(said.size)])
    session.call(:partial, rewritten + added, rng.below(5) * 150ms)
    session.catch_up()
    expect session.viewer.words_read().last_items(added.size + 1) == spoken.last_items(1) + added
    session.finish(rewritten + added)
  }
}

// One result drops a word and has it again later. A second captioner gets a new word there instead.
test "a moved word is like any new one once more than 16 later words have left, and no sooner" (
  seed: u64,
) {
  var rng = random.new(seed)
  for _ in 0..10 {
    var session = with_breaks(edit rng)
    var heard = List.filled_by(20 + rng.below(20), at => any_word(edit rng, "w{at}"))
    session.call(:partial, heard, 0s)
    session.catch_up()

    gone = session.viewer.lines_gone().sum(line => line.words.size)
    later_gone = 14 + rng.below(8)
    if later_gone >= gone { continue }

    moved = heard.remove(gone - 1 - later_gone)
    to = heard.size - rng.below(4)
    heard.insert(to, Word { ..moved, text: "{moved.text}!" })
    var other_session = copy session, other_heard = copy heard
    other_heard[to].text = "new"

    call = if rng.below(2) == 0 { Call.partial } else { Call.final_result }
    var view = session.call(call, heard, 0s), other = other_session.call(call, other_heard, 0s)
    for _ in 0..3 {
      if later_gone > 16 {
        expect drawn(view).replace(heard[to].text, "new") == drawn(other)
        expect view.waiting_words == other.waiting_words
      } else {
        expect not session.viewer.words_read().has(heard[to])
      }

      (view, other) = (session.call(:tick, [], 1h), other_session.call(:tick, [], 1h))
    }
  }
}
