// Keeps the current utterance as the viewer read it, to check its final result against.
//
// The captioner's own list of the words that have scrolled off won't do, since that follows the
// partial results once they're far enough back.

import ./mistakes
import ./queue { Upcoming }
import ./revision { Placed, Slot }
import ./screen { Line }
import ./words { Word }

pub type Proofreader {
  minor_keys: Set<Text>,
  // The current utterance's words that have left the screen, as they last looked.
  gone: List<Placed> = [],
}

pub fn Proofreader.new(minor_words: [Text]) -> Proofreader {
  Proofreader { minor_keys: Set.of(minor_words.map(text => words.key_of_text(text))) }
}

pub fn Proofreader.see_off(edit self, line: Line) { @gone.append(revision.provisional_words(line)) }

// Ends the utterance, and returns the words of each correction that it needs. The slots have the
// corrections that are shown in place, and `top_line` is the number of the first line that's up.
pub fn Proofreader.finish(
  edit self,
  heard: [Word],
  slots: [Slot],
  upcoming: [Upcoming],
  top_line: Int,
) -> List<List<Word>> {
  showing = slots.filter_map(slot => if slot.line >= top_line { slot.shown } else { none })
  seen = @gone.map(each => each.word) + showing + upcoming.map(each => each.word)
  @gone.clear()
  mistakes.corrections_for(seen, heard, @minor_keys).map(span => copy span.of(heard))
}
