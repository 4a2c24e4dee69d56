// A partial result's repair of the open line is held back until it has stayed the same for a while.

import ./boundary { Boundary }
import ./punctuation { has_word }
import ./queue { Queue }
import ./reply { AsSpeech }
import ./screen { Line }
import ./words { ShownWord }

pub data HeldChange {
  // The words that the open line is to have.
  words: List<ShownWord>,
  held_since: Duration,
  // Showing it may change how many words come before a boundary, so these are the utterance's
  // boundaries as they'll be then.
  boundaries: List<Boundary>,
  // What its reply becomes if it's abandoned.
  reply: AsSpeech?,
}

// When the hold time starts, if a partial result wants this line to have these words. `earlier` is
// the change that was being held before that result.
pub fn hold_start(
  wanted: [ShownWord],
  line: Line,
  earlier: HeldChange?,
  queue: Queue,
  now: Duration,
) -> Duration {
  if earlier is some(held) and held.words == wanted { return held.held_since }

  // Punctuation that was alone on the line couldn't be taken off until a word had joined it. To
  // take it off is no new guess, but has been wanted for as long as the words after it have.
  if drops_only_punctuation(line, wanted) { queue.waiting_since() else now } else { now }
}

fn drops_only_punctuation(line: Line, wanted: [ShownWord]) -> Bool {
  line.words.strip_suffix(wanted) is some(dropped) and not has_word(dropped.map(each => each.word))
}

// New words wait for a held change, since they may make no sense without it. So it's also due once
// they can wait no longer.
pub fn HeldChange.is_due(self, queue: Queue, now: Duration) -> Bool {
  now - @held_since >= queue.settings.hold_time or queue.is_overdue(now)
}
