// A viewer who checks the rules from the drawn frames alone. It keeps its own clock and takes any
// line with another below it to be frozen, so it doesn't rely on the package's bookkeeping.

import captions { Settings, ShownWord, View, Word }

pub data SeenLine {
  words: List<ShownWord>,
  since: Duration,
  is_frozen: Bool,
  is_marked: Bool = false,
  is_correction: Bool,
}

pub data Viewer {
  settings: Settings,
  // Every line so far by its number, as it last looked. Those before `top` have left.
  lines: List<SeenLine> = [],
  top: Size = 0,
  top_since: Duration = 0s,
  given_up: Size = 0,
  // How many lines there had been at the last wipe.
  wiped: Size = 0,
}

// Checks the rules that hold for any input at all.
pub fn Viewer.watch(edit self, view: View, now: Duration, after_final: Bool) {
  top = view.lines.first()?.number else @lines.size
  expect @top <= top <= @lines.size and top + view.lines.size >= @lines.size
  expect view.lines.size <= @settings.max_lines
  if after_final { @check_no_word_hops(view) }
  if @top == @lines.size { @top_since = now }
  while @top < top {
    expect @has_read_top_line(now)
    (@top, @top_since) = (@top + 1, now)
  }

  // A wiped line only stays while it's being read.
  expect @top >= @wiped or not @has_read_top_line(now)

  for row, line in view.lines {
    expect line.number == top + row
    words = line.words.map(shown => shown.word)
    width = words.sum(word => word.width + @settings.space_width) - @settings.space_width
    expect words.size == 1 or (words.size > 1 and width <= @settings.line_width)
    expect words.all(word => word.speaker == line.speaker())
    if after_final {
      expect line.words.all(shown => shown.status is not :provisional)
    }

    if line.number == @lines.size {
      is_correction = line.is_correction
      @lines.push(SeenLine { words: line.words, since: now, is_frozen: false, is_correction })
    }

    edit seen = @lines[line.number]
    expect line.is_correction == seen.is_correction
    if line.is_correction {
      expect @settings.correction_time_limit is not none
      expect line.is_frozen and not line.has_missing_words and line.words == seen.words
      expect line.words.all(shown => shown.status is :confirmed)
    }

    if line.number < @wiped { expect line.is_frozen }
    if seen.words.map(shown => shown.word) != words {
      expect line.number >= @wiped
      expect after_final or not seen.is_frozen
      seen.since = now
    }

    expect line.changed_at == seen.since
    seen.words = line.words
    seen.is_frozen = seen.is_frozen or line.is_frozen or row < view.lines.size - 1
    expect seen.is_frozen == line.is_frozen

    // Only a final result marks a line, and nothing clears the mark.
    expect line.has_missing_words == seen.is_marked or (after_final and line.has_missing_words)
    seen.is_marked = line.has_missing_words
  }

  expect view.corrections_given_up >= @given_up
  expect view.corrections_given_up == 0 or @settings.correction_time_limit is not none
  @given_up = view.corrections_given_up
  expect 0s <= view.lag <= now and (view.waiting_words > 0 or view.lag == 0s)

  // A word that can't be held back any longer only waits for the top line to be read.
  if view.waiting_words > 0 and (after_final or view.lag >= @settings.max_hold_time) {
    expect view.lines.size == @settings.max_lines and view.lines.all(line => line.is_frozen)
    expect not @has_read_top_line(now)
  }
}

// If a frozen line loses a word, no other frozen line gains it, and nor do the lines below those.
// A correction is only a copy.
fn Viewer.check_no_word_hops(self, view: View) {
  frozen_count = @top + @lines[@top..].count(line => line.is_frozen)
  frozen = view.lines.filter(line => line.number < frozen_count)
  below_before = @lines[frozen_count..].flat_map(line => line.words)
  below =
    view.lines[frozen.size..].filter(line => not line.is_correction).flat_map(line => line.words)
  for shown in frozen.flat_map(line => @lines[line.number].words) {
    gains = frozen.map(line => copies(line.words, shown) - copies(@lines[line.number].words, shown))
    if gains.all(gain => gain >= 0) { continue }
    expect gains.all(gain => gain <= 0) and copies(below, shown) <= copies(below_before, shown)
  }
}

fn copies(words: [ShownWord], of: ShownWord) -> Int {
  words.count(shown => shown.word.key() == of.word.key())
}

fn Viewer.has_read_top_line(self, now: Duration) -> Bool {
  line = @lines[@top]
  now - line.since >= @settings.min_reading_time
    and (@top < @wiped or now - @top_since >= @settings.time_per_word * line.words.size)
}

// The lines that have left or been wiped.
pub fn Viewer.lines_gone(self) -> [SeenLine] { @lines[..max(@top, @wiped)] }

// Every word of speech so far, as it last looked.
pub fn Viewer.shown_words(self) -> List<ShownWord> {
  @lines.filter(line => not line.is_correction).flat_map(line => line.words)
}

pub fn Viewer.words_read(self) -> List<Word> { @shown_words().map(shown => shown.word) }

pub fn Viewer.has_had_no_correction(self) -> Bool {
  @given_up == 0 and @lines.all(line => not line.is_correction)
}

// How many words have been shown, with those of corrections.
pub fn Viewer.word_count(self) -> Int { @lines.sum(line => line.words.size) }

// Checks that no word turns up away from its frozen line, where each word has a text of its own.
// `homes` has the frozen line that each word has been seen on.
pub fn check_homes(edit homes: Map<Text, Int>, view: View) {
  for line in view.lines.filter(each => not each.is_correction) {
    for shown in line.words {
      expect (homes.get(shown.word.text) else line.number) == line.number
      if line.is_frozen { homes[shown.word.text] = line.number }
    }
  }
}
