// The terms that the package's claims are written in. None of this is compiled.

part proofs/rules

import ./screen { Line, Screen }
import ./settings { Settings }
import ./words { ShownWord, Word, copies }

pub spec fn has_one_speaker(words: [ShownWord]) -> Bool {
  words.size >= 1 and every shown in words { shown.word.speaker == words[0].word.speaker }
}

pub spec fn fits(words: [ShownWord], settings: Settings) -> Bool {
  spaces = (words.size - 1) * settings.space_width
  words.size == 1 or words.sum(shown => Int(shown.word.width)) + spaces <= settings.line_width
}

pub spec fn are_confirmed(words: [ShownWord]) -> Bool {
  every shown in words { shown.status is :confirmed }
}

pub spec fn bare(words: [ShownWord]) -> [Word] { words.map(shown => shown.word) }

// These words have one speaker and fit, whatever their statuses.
pub spec fn make_a_line(words: [Word], settings: Settings) -> Bool {
  spaces = (words.size - 1) * settings.space_width
  words.size >= 1
    and (every word in words { word.speaker == words[0].speaker })
    and (words.size == 1 or words.sum(word => Int(word.width)) + spaces <= settings.line_width)
}

// Going from one screen to the next at the time `now` cuts no line's reading time short.
pub spec fn gives_time_to_read(before: Screen, after: Screen, now: Duration) -> Bool {
  gone = after.scrolled - before.scrolled

  // Lines only leave from the top, and none comes and goes without being seen.
  after.settings == before.settings
    and 0 <= gone <= before.lines.size <= gone + after.lines.size
    // Those that leave have been unchanged for long enough.
    and (every row in 0..gone {
      now - before.lines[row].changed_at >= before.settings.min_reading_time
    })
    // That's measured from the right time: a line that's new or reads differently starts from now.
    and every row, line in after.lines {
      line.changed_at == now
        or (row + gone < before.lines.size and is_unchanged(before.lines[row + gone], line))
    }
}

pub spec fn is_unchanged(before: Line, after: Line) -> Bool {
  after.changed_at == before.changed_at
    and after.is_correction == before.is_correction
    and after.words.map(shown => shown.word) == before.words.map(shown => shown.word)
}

// Each frozen line is still frozen and has the same words, unless it has scrolled off.
pub spec fn leaves_frozen_lines(before: Screen, after: Screen) -> Bool {
  every row, line in before.lines {
    at = row + before.scrolled - after.scrolled
    if line.is_frozen and at >= 0 {
      at < after.lines.size and after.lines[at].is_frozen and is_unchanged(line, after.lines[at])
    }
  }
}

// All the lines are wiped, and any that's still up is frozen and has the same words.
pub spec fn wipes_every_line(before: Screen, after: Screen) -> Bool {
  after.wiped == before.scrolled + before.lines.size and every row, line in before.lines {
    if after.lines.get(row + before.scrolled - after.scrolled) is some(later) {
      later.is_frozen and is_unchanged(line, later)
    }
  }
}

// No frozen line is open again, and no correction has changed.
pub spec fn thaws_no_line(before: Screen, after: Screen) -> Bool {
  every row, line in before.lines {
    at = row + before.scrolled - after.scrolled
    if line.is_frozen and at >= 0 {
      at < after.lines.size
        and after.lines[at].is_frozen
        and (not line.is_correction or is_unchanged(line, after.lines[at]))
    }
  }
}

pub spec fn ends_with<T: Exact + Equal>(words: [T], last: [T]) -> Bool {
  last.size <= words.size and words[words.size - last.size..] == last
}

// How many more times the line at this row has a word afterward, if it was frozen and is still up.
pub spec fn frozen_gain(before: Screen, after: Screen, row: Int, spelling: Text?) -> Int {
  at = row + before.scrolled - after.scrolled
  if before.lines.get(row) is some(line) and line.is_frozen and after.lines.get(at) is some(later) {
    copies(bare(later.words), spelling) - copies(bare(line.words), spelling)
  } else {
    0
  }
}

// Each wiped line that's still up has this word as many times as it did.
pub spec fn keeps_wiped_lines(before: Screen, after: Screen, spelling: Text?) -> Bool {
  every row in 0..before.wiped - before.scrolled { frozen_gain(before, after, row, spelling) == 0 }
}

// If a frozen line loses this word, it turns up nowhere else. No other frozen line gains it, and
// nor does the rest of `total_gain`, which also counts the lines below them and the waiting words.
pub spec fn hops_off_no_frozen_line(
  before: Screen,
  after: Screen,
  spelling: Text?,
  total_gain: Int,
) -> Bool {
  opaque
  rows = before.lines.size
  if (any row in 0..rows { frozen_gain(before, after, row, spelling) < 0 }) {
    (every row in 0..rows { frozen_gain(before, after, row, spelling) <= 0 })
      and total_gain <= range_list(0, rows).sum(row => frozen_gain(before, after, row, spelling))
  }
}

// The lines are the same, apart from their words' statuses.
pub spec fn reads_the_same(before: Screen, after: Screen) -> Bool {
  after.scrolled == before.scrolled
    and after.lines.size == before.lines.size
    and every row, line in before.lines {
      after.lines[row].is_frozen == line.is_frozen
        and after.lines[row].is_correction == line.is_correction
        and bare(after.lines[row].words) == bare(line.words)
    }
}
