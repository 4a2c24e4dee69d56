// Runs two captioners side by side, and gives just one of them punctuation that stands alone.

import captions { Settings, View, Word }
import random
import ../support/guesses { any_word, revise }
import ../support/run { drawn }
import ../support/session { Call, Session, any_settings }

const punctuation: List<Text> = ["?", "!", ":", "«", "»", "…", "--"]

fn stands_alone(word: Word) -> Bool { punctuation.has(word.text) }

fn any_punctuation(edit rng: random.Rng, beside: Word) -> Word {
  Word { text: punctuation[rng.below(punctuation.size)], width: 0, speaker: beside.speaker }
}

// Puts punctuation anywhere, and in other places each time. It takes no room.
fn punctuated(heard: [Word], edit rng: random.Rng) -> List<Word> {
  var words = List<Word>()
  for at, word in heard {
    if rng.below(12) == 0 { words.push(any_punctuation(edit rng, word)) }
    words.push(word)
    while rng.below(if at == heard.size - 1 { 2 } else { 6 }) == 0 {
      words.push(any_punctuation(edit rng, word))
    }
  }

  words
}

fn drawn_without_punctuation(take view: View) -> Text {
  for edit line in view.lines { line.words.retain(shown => not stands_alone(shown.word)) }
  view.lines.retain(line => not line.words.is_empty())
  drawn(view)
}

test "the words, their statuses and the lines' marks are the same with any punctuation" (
  seed: u64,
) {
  var rng = random.new(seed), heard = List<Word>()
  settings = Settings {
    ..any_settings(edit rng),
    line_width: 8 + rng.below(16),
    space_width: 0,
    max_lines: 100,
    clear_after: none,
    correction_time_limit: if rng.below(4) == 0 { 1h } else { none },
  }

  var bare = Session(settings), spaced = Session(settings)
  (vocabulary, length) = (2 + rng.below(60), 3 + rng.below(40))
  for _ in 0..60 {
    for _ in 0..1 + rng.below(3) {
      word = Word { ..any_word(edit rng, "w{rng.below(vocabulary)}"), speaker: "Ana" }
      revise(edit heard, edit rng, word)
    }

    if rng.below(12) == 0 { rng.shuffle(edit heard[max(heard.size - 4, 0)..]) }
    is_final = rng.below(length) == 0
    end = if rng.below(4) == 0 { rng.below(heard.size + 1) } else { heard.size }
    call = if is_final { Call.final_result } else { Call.partial }
    bare.call(call, heard[..end], 0s)
    spaced.call(call, punctuated(heard[..end], edit rng), 0s)
    if is_final { heard.remove_range(0, end) }

    // A correction is sent to both or to neither. From then on they differ, since it may have
    // punctuation.
    expect spaced.viewer.has_had_no_correction() == bare.viewer.has_had_no_correction()
    if not bare.viewer.has_had_no_correction() { return }
    expect drawn_without_punctuation(spaced.call(:tick, [], 1s)) == drawn(bare.call(:tick, [], 1s))
    if rng.below(8) == 0 { _ = (bare.call(:wipe, [], 1h), spaced.call(:wipe, [], 1h)) }
  }
}

test "words added before closing punctuation are timed just as they are with no space" (seed: u64) {
  var rng = random.new(seed), heard = List<Word>()
  settings = Settings { ..any_settings(edit rng), max_lines: 200 }
  var joined = Session(settings), spaced = Session(settings)
  for n in 0..60 {
    var call = if rng.below(10) == 0 { Call.wipe } else { Call.tick }
    var ending = List<Word>()
    if rng.below(2) == 0 {
      call = if rng.below(10) == 0 { :final_result } else { :partial }
      heard.push(any_word(edit rng, "w{n}"))
      ending = [Word { ..heard[heard.size - 1], text: punctuation[rng.below(2)], width: 1 }]
    }

    var with_no_space = copy heard
    if ending.first() is some(last) { with_no_space[heard.size - 1].text += last.text }
    pause = rng.below(4) * 100ms
    expected = joined.call(call, with_no_space, pause)
    view = spaced.call(call, heard + ending, pause)
    if call is :final_result { heard.clear() }

    expect spaced.viewer.words_read().filter(word => not stands_alone(word)).map(word => word.key())
      == joined.viewer.words_read().map(word => word.key())
    expect view.lag == expected.lag and view.waiting_words >= expected.waiting_words
    expect spaced.viewer.has_had_no_correction()
  }
}
