// Keeps the current utterance as the viewer read it, to check its final result against.
//
// The captioner's own list of the words that have scrolled off won't do, since that follows the
// partial results once they're far enough back.

import ./leftovers { Leftovers }
import ./mistakes
import ./queue { Upcoming }
import ./screen { Line }
import ./slots { Placed, Slot, provisional_words }
import ./words { Word }

pub type Proofreader {
  minor_keys: Set<Text>,
  // The current utterance's words that have left the screen, as they last looked.
  gone: List<Placed> = [],
  // The words that the last final result left over, as they last looked.
  leftovers: List<Placed> = [],
}

pub fn Proofreader.new(minor_words: [Text]) -> Proofreader {
  Proofreader { minor_keys: Set.of(minor_words.map(text => words.key_of_text(text))) }
}

pub fn Proofreader.see_off(edit self, line: Line) { @gone.append(provisional_words(line)) }

// Starts an utterance with the leftovers. `top_line` is the number of the first line that's up.
pub fn Proofreader.carry_over(edit self, top_line: Int) {
  @gone = @leftovers.filter(each => each.line < top_line)
}

// Ends the utterance, and returns the words of each correction that it needs. The slots have the
// repairs that are shown.
pub fn Proofreader.finish(
  edit self,
  heard: [Word],
  slots: [Slot],
  upcoming: [Upcoming],
  leftovers: Leftovers,
  top_line: Int,
) -> List<List<Word>> {
  var shown = replace(edit @gone, [])
  for slot in slots {
    if slot.line >= top_line and slot.placed() is some(placed) { shown.push(placed) }
  }

  @leftovers = copy shown.last_items(leftovers.count_among(shown, heard))
  seen = shown.map(each => each.word) + upcoming.map(each => each.word)
  spans = mistakes.corrections_for(seen, heard, @leftovers.size, @minor_keys)
  spans.map(span => copy span.of(heard))
}
