// The visible lines. Only this module can change them, so it keeps the rules about line breaks,
// speakers and reading time, whatever the rest of the package asks of it.

part proofs/screen

import ./rules {
  are_confirmed, bare, reads_the_same, fits, gives_time_to_read, has_one_speaker,
  leaves_frozen_lines, thaws_no_line,
}
import ./settings { Settings }
import ./words { ShownWord, copies }

pub data Line {
  // Lines are numbered from 0 as they appear, and keep their numbers as they scroll.
  number: Int,
  words: List<ShownWord>,
  // A frozen line takes no more words. Only the last line can be open.
  is_frozen: Bool,
  // When the line appeared, or last had a word added or repaired.
  changed_at: Duration,
  // A final result inserted a word here that couldn't be shown. The mark stays until the
  // line leaves.
  has_missing_words: Bool = false,
  // The line isn't new speech, but a copy of words that came too late to be shown in their place.
  is_correction: Bool = false,
}

pub fn Line.speaker(self) -> Str { @words[0].word.speaker }

pub fn Line.text(self) -> Text { @words.map(shown => shown.word.text).join(" ") }

pub type Screen {
  pub readonly settings: Settings,
  pub readonly lines: List<Line> = [],
  // How many lines have scrolled off.
  pub readonly scrolled: Int = 0,
  // How many lines have been wiped or had left by then. Any that are still up are being read.
  pub readonly wiped: Int = 0,
  // When the top line became the top line.
  top_since: Duration = 0s,
  // The speech on the lines that have scrolled off, as it last looked.
  words_gone: ProofOnly<List<ShownWord>> = proof_only([]),
}
  // A new speaker starts a new line.
  claim every line in @lines { has_one_speaker(line.words) }
  // The captions fit their box.
  claim @lines.size <= @settings.max_lines and every line in @lines { fits(line.words, @settings) }
  // A line keeps its number, and is frozen if there's another below it.
  claim every row, line in @lines {
    line.number == @scrolled + row and (line.is_frozen or row == @lines.size - 1)
  }

  // Nothing can join a correction, and its words are confirmed.
  claim every line in @lines {
    if line.is_correction { line.is_frozen and are_confirmed(line.words) }
  }

  // Nothing can join a wiped line, and no line is wiped before it appears.
  claim @wiped <= @scrolled + @lines.size
  claim every line in @lines {
    if line.number < @wiped { line.is_frozen }
  }

pub fn Screen.new(settings: Settings) -> Screen { Screen { settings } }

// A line's words, unless they're only a correction's copies.
pub spec fn Line.speech(self) -> [ShownWord] {
  if @is_correction { [] } else { @words }
}

// Every word of speech that has scrolled off or is showing, in reading order.
pub spec fn Screen.words_shown(self) -> [ShownWord] {
  @words_gone + @lines.flat_map(line => line.speech())
}

pub spec fn Screen.copies(self, spelling: Text?) -> Int {
  copies(bare(@words_gone), spelling) + @lines.sum(line => copies(bare(line.speech()), spelling))
}

pub spec fn Screen.has_open_line(self) -> Bool {
  @lines.last() is some(line) and not line.is_frozen
}

pub fn Screen.open_line(self) -> read Line? {
  line = try @lines.last()
  if line.is_frozen { none } else { line }
}

// The number of the first line that can still take a word: the open line, or else the next one.
pub fn Screen.next_word_line(self) -> Int { @open_line()?.number else (@scrolled + @lines.size) }

// Whether these words make a line: they have one speaker, and they fit. A single word always does,
// since it would be no better off on another line.
pub fn can_be_line(words: [ShownWord], settings: Settings) -> Bool {
  claim result == (has_one_speaker(words) and fits(words, settings))

  if words.size <= 1 { return words.size == 1 }
  width = words.sum(shown => Int(shown.word.width)) + (words.size - 1) * settings.space_width
  width <= settings.line_width and words.all(shown => shown.word.speaker == words[0].word.speaker)
}

// How many of these words go on a line that starts with the first.
fn count_that_fit(words: [ShownWord], settings: Settings) -> Size {
  var count: Size = 1
  while count < words.size and can_be_line(words[..count + 1], settings) { count += 1 }
  count
}

// Shows a word after the others. If it can't go on the open line, that line freezes. Returns false
// if the word then has to wait for a scroll.
pub fn Screen.add(edit self, word: ShownWord, now: Duration) -> Bool {
  claim gives_time_to_read(old self, self, now) and leaves_frozen_lines(old self, self)
  claim @words_shown()
    == if result { (old self).words_shown() + [word] } else { (old self).words_shown() }
  claim if result {
    @lines.last() is some(line) and line.words.last() == word
  } else {
    @lines.size == @settings.max_lines and every line in @lines { line.is_frozen }
  }

  if not @lines.is_empty() and not @lines[@lines.size - 1].is_frozen {
    edit line = @lines[@lines.size - 1]
    longer = line.words + [word]
    if can_be_line(longer, @settings) {
      line.words = longer
      line.changed_at = now
      return true
    }

    line.is_frozen = true
  }

  if @lines.size >= @settings.max_lines { return false }
  if @lines.is_empty() { @top_since = now }
  number = @scrolled + @lines.size
  @lines.push(Line { number, words: [word], is_frozen: false, changed_at: now })
  true
}

// Freezes the open line, and shows as many of a correction's words as fit on a frozen line of their
// own. Returns how many that is, or 0 if they have to wait for a scroll.
pub fn Screen.add_correction(edit self, words: [ShownWord], now: Duration) -> Size {
  proved require not words.is_empty() and are_confirmed(words)
  claim gives_time_to_read(old self, self, now) and leaves_frozen_lines(old self, self)
  claim @words_shown() == (old self).words_shown() and result <= words.size
  claim if result > 0 {
    @lines.last() is some(line) and line.is_correction and line.words == words[..result]
  } else {
    @lines.size == @settings.max_lines and every line in @lines { line.is_frozen }
  }

  if edit @lines.last() is some(line) { line.is_frozen = true }
  if @lines.size >= @settings.max_lines { return 0 }
  if @lines.is_empty() { @top_since = now }
  count = count_that_fit(words, @settings)
  @lines.push(Line {
    number: @scrolled + @lines.size,
    words: copy words[..count],
    is_frozen: true,
    changed_at: now,
    is_correction: true,
  })

  count
}

// Replaces a line's words. Its reading time starts again, unless only their statuses changed.
pub fn Screen.rewrite(edit self, row: Size, take words: List<ShownWord>, now: Duration) {
  proved require row < @lines.size and has_one_speaker(words) and fits(words, @settings)
  proved require if @lines[row].is_correction { words == @lines[row].words }
  claim gives_time_to_read(old self, self, now) and thaws_no_line(old self, self)
  claim if not (old @lines)[row].is_frozen { leaves_frozen_lines(old self, self) }
  claim every spelling: Text? {
    @copies(spelling) - (old self).copies(spelling)
      == copies(bare(old words), spelling) - copies(bare((old @lines)[row].words), spelling)
  }

  edit line = @lines[row]
  if words.map(shown => shown.word) != line.words.map(shown => shown.word) { line.changed_at = now }
  line.words = words
}

// Marks the lines with these numbers, if they're showing. Their reading time goes on as it was.
pub fn Screen.mark_missing_words(edit self, numbers: [Int]) {
  for edit line in @lines {
    if numbers.has(line.number) { line.has_missing_words = true }
  }
}

// Makes the last `count` words of a line provisional again.
pub fn Screen.make_provisional(edit self, row: Size, count: Size) {
  require row < @lines.size and count <= @lines[row].words.size
  require count == 0 or not @lines[row].is_correction
  claim every now: Duration { gives_time_to_read(old self, self, now) }
  claim leaves_frozen_lines(old self, self) and reads_the_same(old self, self)
  claim every spelling: Text? { @copies(spelling) == (old self).copies(spelling) }

  edit words = @lines[row].words
  for at in words.size - count..words.size { words[at].status = :provisional }
}

// Replaces the open line's words with as many of these as can go on it, and returns the rest.
pub fn Screen.refill_open_line(edit self, words: [ShownWord], now: Duration) -> List<ShownWord> {
  proved require @has_open_line() and not words.is_empty()
  claim gives_time_to_read(old self, self, now) and leaves_frozen_lines(old self, self)

  count = count_that_fit(words, @settings)
  @rewrite(@lines.size - 1, copy words[..count], now)
  copy words[count..]
}

// Freezes the lines that are showing, and frees them from the pace of scrolling.
pub fn Screen.wipe(edit self) {
  if edit @lines.last() is some(line) { line.is_frozen = true }
  @wiped = @scrolled + @lines.size
}

pub fn Screen.has_wiped_line(self) -> Bool { @scrolled < @wiped }

// The number of the first line that has neither left nor been wiped.
pub fn Screen.first_unwiped(self) -> Int { max(@scrolled, @wiped) }

// Whether the viewer has had time to read the top line.
pub spec fn Screen.top_line_is_read(self, now: Duration) -> Bool {
  @lines.first() is some(top)
    and now - top.changed_at >= @settings.min_reading_time
    and (top.number < @wiped or now - @top_since >= @settings.time_per_word * top.words.size)
}

// A wiped line is only up if it, or one above it, hasn't had the minimum reading time.
pub spec fn Screen.has_no_stale_line(self, now: Duration) -> Bool {
  if @lines.first() is some(top) and top.number < @wiped {
    now - top.changed_at < @settings.min_reading_time
  }
}

// No line can take another word, and none may leave yet.
pub spec fn Screen.has_no_room(self, now: Duration) -> Bool {
  @lines.size == @settings.max_lines
    and (every line in @lines { line.is_frozen })
    and not @top_line_is_read(now)
}

// Removes the top line and returns it, unless the viewer may still be reading it.
pub fn Screen.scroll(edit self, now: Duration) -> Line? {
  claim gives_time_to_read(old self, self, now) and leaves_frozen_lines(old self, self)
  claim (result is not none) == (old self).top_line_is_read(now)
  claim @words_shown() == (old self).words_shown()

  top = try @lines.first()
  if now - top.changed_at < @settings.min_reading_time { return none }
  is_too_fast = now - @top_since < @settings.time_per_word * top.words.size
  if is_too_fast and not @has_wiped_line() { return none }

  @words_gone = proof_only(@words_gone + top.speech())
  @scrolled += 1
  @top_since = now
  @lines.remove(0)
}
