// A captioner with generated settings, and a viewer who watches every frame that it returns.

import captions { Captioner, FrozenCorrections, Settings, Utterance, View, Word }
import random
import ./viewer { Viewer }

pub type Call = partial | final_result | tick

pub data Session {
  captioner: Captioner,
  viewer: Viewer,
  now: Duration = 0s,
  finals: List<Utterance> = [],
}

pub fn any_settings(edit rng: random.Rng) -> Settings {
  Settings {
    line_width: rng.below(24),
    space_width: rng.below(3),
    max_lines: 1 + rng.below(3),
    min_reading_time: 1ms + rng.below(4) * 700ms,
    time_per_word: rng.below(3) * 150ms,
    hold_time: rng.below(3) * 200ms,
    max_hold_time: rng.below(3) * 500ms,
    frozen_corrections: FrozenCorrections.all[rng.below(3)],
    clear_after: if rng.below(2) == 0 { none } else { rng.below(3) * 2s },
  }
}

pub fn Session.new(edit rng: random.Rng) -> Session {
  settings = any_settings(edit rng)
  Session { captioner: Captioner(settings), viewer: Viewer { settings } }
}

pub fn Session.call(edit self, call: Call, heard: [Word], pause: Duration) -> View {
  @now += pause
  view = match call {
    :partial => @captioner.add_partial(heard, @now)
    :final_result => @captioner.add_final(heard, @now)
    :tick => @captioner.advance(@now)
  }

  if call is :final_result {
    @finals.push(Utterance { words: copy heard, received_at: @now })
  }

  @viewer.watch(view, @now, after_final: call is :final_result)
  expect @captioner.transcript == @finals
  view
}

// Ends the utterance, and checks that the display catches up by at least a word at a time, and by
// just as many words as it said were waiting.
pub fn Session.finish(edit self, heard: [Word]) {
  var waiting = @call(:final_result, heard, 0s).waiting_words
  total = @viewer.words_read().size + waiting
  while waiting > 0 {
    left = @call(:tick, [], 1h).waiting_words
    expect left < waiting and @viewer.words_read().size + left == total
    waiting = left
  }
}

pub fn any_call(edit rng: random.Rng) -> Call {
  match rng.below(12) {
    0 => :final_result
    1..=3 => :tick
    else => :partial
  }
}

pub fn any_word(edit rng: random.Rng, text: Str) -> Word {
  Word { text, width: rng.below(8), speaker: if rng.below(8) == 0 { "Ben" } else { "Ana" } }
}

// Changes a guess in one way or another, but keeps the order of the words that stay.
pub fn revise(edit heard: List<Word>, edit rng: random.Rng, word: Word) {
  at = rng.below(heard.size + 1)
  if at == heard.size { return heard.push(word) }
  match rng.below(12) {
    0 => heard.insert(at, word)
    1 | 2 => heard[at] = word
    3 => _ = heard.remove(at)
    4 => heard.truncate(max(at, heard.size - 3))
    5 => for edit earlier in heard[at..] { earlier.speaker = word.speaker }
    6 => heard[at] = Word { ..word, text: "{heard[at].text.upper_ascii()}," }
    else => heard.push(word)
  }
}

// A generated word's text without the style that `revise` gives it.
pub fn plain(word: Word) -> Text { word.text.trim_chars(",").lower_ascii() }
