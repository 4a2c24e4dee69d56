// Compares every frame with a plain model of when words appear, are repaired and scroll away.
//
// The model aligns nothing, since it's told what the recognizer changed. So the recognizer here
// makes one change at a time, and leaves frozen lines alone.

import captions { Line, Settings, ShownWord, Status, View, Word }
import random
import ../support/guesses { any_word, plain }
import ../support/session { Call, Session, any_call, any_session, any_settings }

type Guess { word: Word, heard_at: Duration, steady_at: Duration }

type ModelLine { start: Size, words: List<Word>, is_frozen: Bool = false, changed_at: Duration }

type Model {
  settings: Settings,
  // The latest version of every word since the captions began.
  guesses: List<Guess> = [],
  // How many of them are in final results.
  finished: Size = 0,
  // Every line so far. Those before `top` have left.
  lines: List<ModelLine> = [],
  top: Size = 0,
  top_since: Duration = 0s,
  // The lines before this one have been wiped.
  wiped: Size = 0,
  // The recognizer leaves the words before this one alone.
  settled: Size = 0,
  change_steady_at: Duration = 0s,
  last_final_at: Duration = 0s,
}

fn Model.shown(self) -> Int { @lines.sum(line => line.words.size) }

fn Model.has_open_line(self) -> Bool {
  @top < @lines.size and not @lines[@lines.size - 1].is_frozen
}

fn Model.open_start(self) -> Int {
  if @has_open_line() { @lines[@lines.size - 1].start } else { @shown() }
}

fn Model.words(self, start: Int, end: Int) -> List<Word> {
  @guesses[start..end].map(guess => guess.word)
}

fn Model.lag(self, now: Duration) -> Duration { now - (@guesses.get(@shown())?.heard_at else now) }

fn Model.is_one_line(self, words: [Word]) -> Bool {
  var width = Int(words[0].width)
  for word in words[1..] {
    width += @settings.space_width + word.width
    if width > @settings.line_width or word.speaker != words[0].speaker { return false }
  }

  true
}

fn Model.insert(edit self, at: Int, word: Word, now: Duration) {
  heard_at = @guesses.get(at)?.heard_at else now
  @guesses.insert(at, Guess { word, heard_at, steady_at: now + @settings.hold_time })
}

fn Model.change(edit self, at: Int, word: Word, now: Duration, is_only_style: Bool) {
  if word == @guesses[at].word { return }
  @guesses[at].word = word
  if not is_only_style { @guesses[at].steady_at = now + @settings.hold_time }
  if at < @shown() { @change_steady_at = now + @settings.hold_time }
}

fn Model.finish_utterance(edit self, now: Duration) {
  if @finished < @guesses.size { @last_final_at = now }
  for edit guess in @guesses[@finished..] { guess.steady_at = now }
  (@finished, @change_steady_at) = (@guesses.size, now)
}

fn Model.is_due(self, steady_at: Duration, now: Duration) -> Bool {
  now >= steady_at or (@shown() < @guesses.size and @lag(now) >= @settings.max_hold_time)
}

// Returns false if the open line has a change that's still held back.
fn Model.repair_open_line(edit self, now: Duration) -> Bool {
  var wanted = @words(@open_start(), @shown())
  if not @has_open_line() or wanted == @lines[@lines.size - 1].words { return true }
  if not @is_due(@change_steady_at, now) { return false }

  heard_at = now - @lag(now)
  while not @is_one_line(wanted) {
    word = wanted.remove(wanted.size - 1)
    @guesses[@open_start() + wanted.size] = Guess { word, heard_at, steady_at: now }
  }

  edit line = @lines[@lines.size - 1]
  if wanted != line.words { (line.words, line.changed_at) = (wanted, now) }
  true
}

fn Model.scroll(edit self, now: Duration) -> Bool {
  line = @lines.get(@top) else return false
  read_at = line.changed_at + @settings.min_reading_time
  if now < max(read_at, @top_since + @settings.time_per_word * line.words.size) { return false }
  (@top, @top_since) = (@top + 1, now)
  true
}

fn Model.wipe(edit self) {
  // A change to the word after one that came too late would be part of that repair (NOTES.md).
  if @has_open_line() and @lines[@lines.size - 1].words != @words(@open_start(), @shown()) {
    @settled = @shown() + 1
  }

  for edit line in @lines { line.is_frozen = true }
  @wiped = @lines.size
}

fn Model.drop_wiped_lines(edit self, now: Duration) {
  while @top < @wiped and now >= @lines[@top].changed_at + @settings.min_reading_time {
    (@top, @top_since) = (@top + 1, now)
  }
}

// Returns false if there's no room for the word yet.
fn Model.show(edit self, word: Word, now: Duration) -> Bool {
  if @has_open_line() {
    longer = @lines[@lines.size - 1].words + [word]
    has_room = @is_one_line(longer)
    edit line = @lines[@lines.size - 1]
    if has_room {
      (line.words, line.changed_at) = (longer, now)
      return true
    }

    line.is_frozen = true
  }

  if @lines.size - @top == @settings.max_lines and not @scroll(now) { return false }
  if @top == @lines.size { @top_since = now }
  @lines.push(ModelLine { start: @shown(), words: [word], changed_at: now })
  true
}

fn Model.is_silent(self, now: Duration) -> Bool {
  delay = @settings.clear_after else return false
  @shown() == @guesses.size
    and @finished == @guesses.size
    and now >= @last_final_at + delay
    and @lines[@top..].all(line => now >= line.changed_at + delay)
}

fn Model.status_of(self, shown: Word, position: Int) -> Status {
  if position >= @finished { return :provisional }
  if plain(shown) == plain(@guesses[position].word) { :confirmed } else { :outdated }
}

fn Model.frame(edit self, now: Duration) -> View {
  @drop_wiped_lines(now)
  if @repair_open_line(now) {
    while @guesses.get(@shown()) is some(next) and @is_due(next.steady_at, now) {
      if not @show(next.word, now) { break }
    }
  }

  if @is_silent(now) {
    while @scroll(now) {}
  }

  var lines = List<Line>()
  for number in @top..@lines.size {
    line = @lines[number]
    words = List.filled_by(line.words.size, at => ShownWord {
      word: line.words[at],
      status: @status_of(line.words[at], line.start + at),
    })

    lines.push(Line { number, words, is_frozen: line.is_frozen, changed_at: line.changed_at })
  }

  View { lines, lag: @lag(now), waiting_words: @guesses.size - @shown() }
}

// Makes at most one change to the words that aren't final or frozen, or adds some after them.
fn Model.revise(edit self, edit rng: random.Rng, word: Word, now: Duration) {
  first = min(max(max(@finished, @open_start()), @settled), @guesses.size)
  at = first + rng.below(@guesses.size - first + 1)
  earlier = @guesses.get(at)?.word else return @insert(at, word, now)
  match rng.below(8) {
    0 | 1 => @change(at, word, now, is_only_style: false)
    2 => @change(at, Word { ..earlier, text: "{earlier.text}," }, now, is_only_style: true)
    3 => @change(at, Word { ..earlier, speaker: word.speaker }, now, is_only_style: false)
    4 => if at >= @shown() { @insert(at, word, now) }
    5 => if at >= @shown() { _ = @guesses.remove(at) }
    else => @insert(@guesses.size, word, now)
  }
}

test "every frame is the timing model's, with its lag and its count of waiting words" (seed: u64) {
  var rng = random.new(seed)
  var session = any_session(edit rng)
  var model = Model { settings: session.viewer.settings }
  pace = 50ms * (1 + rng.below(4))
  for n in 0..120 {
    is_silence = rng.below(20) == 0
    pause = if is_silence { rng.below(5) * 1s } else { rng.below(5) * pace }
    now = session.now + pause
    call = if is_silence { Call.tick } else { any_call(edit rng) }
    if call is not :tick and rng.below(4) > 0 {
      word = any_word(edit rng, "w{n}")
      model.revise(edit rng, word, now)
    }

    heard = model.words(model.finished, model.guesses.size)
    if call is :final_result { model.finish_utterance(now) }
    expect session.call(call, heard, pause) == model.frame(now)
  }
}

// A change to a wiped line stays in the later results, but is never shown. This model sends no
// correction for it, and knows no replies, so those are checked by the recognizers made for them.
test "every frame is the timing model's when the screen is wiped" (seed: u64) {
  var rng = random.new(seed)
  settings = Settings { ..any_settings(edit rng), correction_time_limit: none }
  var session = Session(settings)
  var model = Model { settings }
  for n in 0..120 {
    pause = rng.below(5) * (if rng.below(8) == 0 { 1s } else { 100ms })
    now = session.now + pause
    call = if rng.below(8) == 0 { Call.wipe } else { any_call(edit rng) }
    if call is :partial | :final_result {
      word = Word { ..any_word(edit rng, "w{n}"), speaker: "Guest {session.finals.size / 2}" }
      model.revise(edit rng, word, now)
    }

    heard = model.words(model.finished, model.guesses.size)
    if call is :final_result { model.finish_utterance(now) }
    if call is :wipe { model.wipe() }
    expect session.call(call, heard, pause) == model.frame(now)
  }
}

// A partial result can't repair a frozen line, so the model isn't even told of these rewritings.
test "new speech after a rewriting is held back and counted like any other" (seed: u64) {
  var rng = random.new(seed), rewritten = List<Word>(), replaced = 0
  var session = any_session(edit rng)
  var model = Model { settings: session.viewer.settings }
  for n in 0..80 {
    pause = rng.below(5) * 200ms
    now = session.now + pause
    start = max(replaced, model.open_start() - 1 - rng.below(4))
    if rng.below(3) == 0 and start < min(model.open_start(), model.shown() - 1) {
      count = 1 + rng.below(model.shown() - start - 1)
      few = List.filled_by(count, at => Word {
        ..any_word(edit rng, "r{n}-{at}"),
        speaker: model.guesses[start + at].word.speaker,
      })

      rewritten += model.words(replaced, start) + few
      replaced = model.shown()
    } else {
      // It may change any word so far, but not the last of the few while it adds another.
      at = rng.below(rewritten.size * 2 + 1)
      if at < rewritten.size {
        rewritten[at] = Word { ..any_word(edit rng, "c{n}"), speaker: rewritten[at].speaker }
      }

      if at != rewritten.size - 1 and rng.below(2) == 0 {
        word = any_word(edit rng, "w{n}")
        model.insert(model.guesses.size, word, now)
      }
    }

    heard = rewritten + model.words(replaced, model.guesses.size)
    expect session.call(:partial, heard, pause) == model.frame(now)
  }
}

// Nor is it told what a reply follows: fewer words in the place of the last ones shown, or none.
test "a reply in the place of frozen words is held back and counted like any new speech" (
  seed: u64,
) {
  var rng = random.new(seed), rewritten = List<Word>(), replaced = 0, speaker = "Ana"
  var session = any_session(edit rng)
  var model = Model { settings: session.viewer.settings }
  for n in 0..80 {
    pause = rng.below(5) * 400ms
    now = session.now + pause
    start = model.open_start() - 1 - rng.below(4)
    if rng.below(2) == 0 and start >= replaced and model.shown() == model.guesses.size {
      few = List.filled_by(rng.below(model.shown() - start), at => {
        Word { ..any_word(edit rng, "r{n}-{at}"), speaker: model.guesses[start + at].word.speaker }
      })

      rewritten += model.words(replaced, start) + few
      (replaced, speaker) = (model.shown(), "Guest {n}")
    } else if rng.below(2) == 0 {
      expect session.call(:tick, [], pause) == model.frame(now)
      continue
    }

    for at in 0..1 + rng.below(3) {
      word = Word { ..any_word(edit rng, "w{n}-{at}"), speaker }
      model.insert(model.guesses.size, word, now)
    }

    heard = rewritten + model.words(replaced, model.guesses.size)
    expect session.call(:partial, heard, pause) == model.frame(now)
  }
}
