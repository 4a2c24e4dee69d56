// A captioner with generated settings, and a viewer who watches every frame that it returns.

import captions { Captioner, FrozenCorrections, Settings, Utterance, View, Word }
import random
import ./guesses { plain }
import ./viewer { Viewer }

pub type Call = partial | final_result | tick | wipe

pub data Session {
  captioner: Captioner,
  viewer: Viewer,
  now: Duration = 0s,
  finals: List<Utterance> = [],
  // Decides which calls are followed by a wipe, if any are.
  breaks: random.Rng? = none,
}

pub fn any_settings(edit rng: random.Rng) -> Settings {
  Settings {
    line_width: rng.below(24),
    space_width: rng.below(3),
    max_lines: 1 + rng.below(3),
    min_reading_time: 1ms + rng.below(4) * 700ms,
    time_per_word: rng.below(3) * 150ms,
    hold_time: rng.below(3) * 200ms,
    max_hold_time: rng.below(3) * 500ms,
    frozen_corrections: FrozenCorrections.all[rng.below(3)],
    clear_after: if rng.below(2) == 0 { none } else { rng.below(3) * 2s },
    correction_time_limit: match rng.below(4) {
      0 | 1 => none
      2 => rng.below(8) * 750ms
      else => 10_000h
    },
    minor_words: ["A", "uh,"].filter(_ => rng.below(2) == 0).map(text => text),
  }
}

pub fn Session.new(settings: Settings) -> Session {
  Session { captioner: Captioner(settings), viewer: Viewer { settings } }
}

pub fn any_session(edit rng: random.Rng) -> Session { Session(any_settings(edit rng)) }

// Half of these sessions wipe the screen now and then.
pub fn with_breaks(edit rng: random.Rng) -> Session {
  var session = any_session(edit rng)
  if rng.below(2) == 0 { session.breaks = random.new(u64(rng.below(1 << 32))) }
  session
}

// Returns the call's own view, even if a wipe follows it.
pub fn Session.call(edit self, call: Call, heard: [Word], pause: Duration) -> ignorable View {
  view = @watch_call(call, heard, pause)
  if edit @breaks is some(rng) and rng.below(6) == 0 { _ = @watch_call(:wipe, [], 0s) }
  view
}

// Lets time pass, in steps of this length, until no word is waiting.
pub fn Session.catch_up(edit self, pause: Duration = 1h) {
  while @call(:tick, [], pause).waiting_words > 0 {}
}

fn Session.watch_call(edit self, call: Call, heard: [Word], pause: Duration) -> View {
  @now += pause
  view = match call {
    :partial => @captioner.add_partial(heard, @now)
    :final_result => @captioner.add_final(heard, @now)
    :tick => @captioner.advance(@now)
    :wipe => @captioner.wipe(@now)
  }

  if call is :wipe { @viewer.wiped = @viewer.lines.size }
  if call is :final_result {
    @finals.push(Utterance { words: copy heard, received_at: @now })
  }

  first_new = @viewer.lines.size
  @viewer.watch(view, @now, after_final: call is :final_result)
  expect @captioner.transcript == @finals
  for line in @viewer.lines[first_new..] {
    if not line.is_correction { continue }
    words = line.words.map(shown => shown.word)
    expect @finals.any(each => has_run(each.words, words))
  }

  view
}

fn has_run(words: [Word], run: [Word]) -> Bool {
  for start in 0..words.size {
    if words[start..].strip_prefix(run) is not none { return true }
  }

  false
}

// Ends the utterance, and checks that the display catches up by at least a word at a time, and by
// just as many words as it said were waiting, apart from corrections that it gives up.
pub fn Session.finish(edit self, heard: [Word]) {
  var waiting = @watch_call(:final_result, heard, 0s).waiting_words
  while waiting > 0 {
    (total, given_up) = (@viewer.word_count() + waiting, @viewer.given_up)
    call = if @breaks is not none and waiting % 3 == 0 { Call.wipe } else { Call.tick }
    left = @watch_call(call, [], 1h).waiting_words
    lost = total - @viewer.word_count() - left
    expect left < waiting
    expect if @viewer.given_up == given_up {
      lost == 0
    } else {
      lost >= @viewer.given_up - given_up
    }

    waiting = left
  }

  if @viewer.settings.correction_time_limit is not none and @viewer.given_up == 0 {
    @check_every_word_was_shown()
  }
}

// Each word that matters has been on the screen at least as often as the final results have it.
fn Session.check_every_word_was_shown(self) {
  var unseen = Map<Text, Int>()
  for word in @finals.flat_map(each => each.words) {
    if not is_minor(word, @viewer.settings) { unseen.increment(word.key()) }
  }

  for shown in @viewer.lines.flat_map(line => line.words) {
    unseen.get_or_insert(shown.word.key(), 0) -= 1
  }

  expect unseen.all((_, count) => count <= 0)
}

// Whether a generated word is on the list of minor ones, or is no more than punctuation.
pub fn is_minor(word: Word, settings: Settings) -> Bool {
  plain(word) is "" | "?"
    or settings.minor_words.any(text => text.trim_chars(",").lower_ascii() == plain(word))
}

pub fn any_call(edit rng: random.Rng) -> Call {
  match rng.below(12) {
    0 => :final_result
    1..=3 => :tick
    else => :partial
  }
}
