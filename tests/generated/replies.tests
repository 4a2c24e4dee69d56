// Runs the package against made-up recognizers that replace or drop their last words, and go on to
// another speaker in the same result.

import captions { Word }
import random
import ../support/guesses { any_word }
import ../support/session { with_breaks }

const speakers: List<Text> = ["Ana", "Ben", "Cy"]

// Each word has a text of its own, and the recognizer never changes its mind about who said it.
type Recognizer {
  heard: List<Word> = [],
  speaker_of: Map<Text, Text> = Map(),
  // The texts of its repairs, which may be too late to show.
  repairs: Set<Text> = Set(),
}

fn Recognizer.say(edit self, edit rng: random.Rng, speaker: Str) -> Text {
  text = "w{@speaker_of.size}"
  @speaker_of[text] = speaker
  @heard.push(Word { ..any_word(edit rng, text), speaker })
  text
}

fn Recognizer.speak(edit self, edit rng: random.Rng) {
  speaker = copy (@heard.last()?.speaker else speakers[0])
  for _ in 0..1 + rng.below(3) { _ = @say(edit rng, speaker) }
}

// Puts any number of words in the place of the last ones, showing or not, and adds a reply.
fn Recognizer.reply(edit self, edit rng: random.Rng, read_so_far: [Word]) {
  start = max(@heard.size - 1 - rng.below(if rng.below(4) == 0 { 24 } else { 5 }), 0)
  speaker = copy @heard.get(start)?.speaker else return

  // Someone whose own words were replaced would be repairing them, and not replying.
  kept = read_so_far.find_last_where(word => @heard[..start].has(word)) else -1
  replaced = read_so_far[kept + 1..]
  others = speakers.filter(name => name != speaker and replaced.all(word => word.speaker != name))
  replier = rng.choice(others) else return

  @heard.truncate(start)
  for _ in 0..rng.below(4) { @repairs.add(@say(edit rng, speaker)) }
  for _ in 0..1 + rng.below(4) { _ = @say(edit rng, replier) }
}

test "a reply is shown once and in order, and no word gets another speaker's name" (seed: u64) {
  var rng = random.new(seed), recognizer = Recognizer {}, earlier_words = 0
  var session = with_breaks(edit rng)
  length = 3 + rng.below(30)
  for _ in 0..60 {
    if rng.below(3) == 0 {
      recognizer.reply(edit rng, session.viewer.words_read()[earlier_words..])
    } else {
      recognizer.speak(edit rng)
    }

    if rng.below(length) == 0 {
      session.finish(recognizer.heard)
      recognizer.heard.clear()
      earlier_words = session.viewer.words_read().size
    } else {
      session.call(:partial, recognizer.heard, rng.below(5) * 150ms)
      for _ in 0..rng.below(3) { session.call(:tick, [], 2s) }
    }

    for word in session.viewer.words_read() {
      expect word.speaker == recognizer.speaker_of.get(word.text)
    }
  }

  session.finish(recognizer.heard)
  said = session.finals.flat_map(utterance => utterance.words.map(word => word.text))
  shown = session.viewer.words_read().map(word => word.text)
  expect shown.filter(text => said.has(text))
    == said.filter(text => shown.has(text) or not recognizer.repairs.has(text))
}
