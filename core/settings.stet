// The size of the caption box, and the pace of the captions.

import ./words { Width }

pub type LineCount = Int where it >= 1
pub type Delay = Duration where it >= 0s

// It can't be zero, or a line could come and go within one call and never be drawn.
pub type ReadingTime = Duration where it > 0s

// Which of a final result's repairs a frozen line shows in place, where they fit. `:wording` is a
// change of words or of speaker, and `:everything` adds changes that are only of case or
// punctuation.
pub type FrozenCorrections = nothing | wording | everything

pub data Settings {
  line_width: Width,
  space_width: Width = 1,
  max_lines: LineCount = 2,
  // How long a line stays up after it last changed.
  min_reading_time: ReadingTime = 2s,
  // How long the top line stays at the top, for each of its words. This spaces out the scrolls.
  time_per_word: Delay = 200ms,
  // How long a partial result's word or repair has to stay the same before it's shown.
  hold_time: Delay = 300ms,
  // How long a word that keeps changing is held back, before the latest guess is shown anyway.
  max_hold_time: Delay = 1s,
  frozen_corrections: FrozenCorrections = :wording,
  // How long finished captions stay unchanged before they scroll away, or none to leave them up.
  clear_after: Delay? = 5s,
  // How long after its final result a correction may still begin to show, or none to send none.
  correction_time_limit: Delay? = none,
  // Words such as "uh" and "the" that aren't worth a correction, in any case and punctuation.
  minor_words: List<Text> = [],
}
