// Keeps the current utterance as the viewer read it, to check its final result against.
//
// The captioner's own list of the words that have scrolled off won't do, since that follows the
// partial results once they're far enough back.

import ./align { heard_count, outcomes_of }
import ./mistakes
import ./punctuation { Keys, align_words }
import ./queue { Upcoming }
import ./screen { Line }
import ./slots { Placed, Slot, provisional_words }
import ./words { Word }

pub type Proofreader {
  minor_keys: Set<Text>,
  // The current utterance's words that have left the screen, as they last looked.
  gone: List<Placed> = [],
  // The words that the last final result left over, as they last looked.
  leftovers: List<Placed> = [],
}

pub fn Proofreader.new(minor_words: [Text]) -> Proofreader {
  Proofreader { minor_keys: Set.of(minor_words.map(text => words.key_of_text(text))) }
}

pub fn Proofreader.see_off(edit self, line: Line) { @gone.append(provisional_words(line)) }

// Starts an utterance with the leftovers. `top_line` is the number of the first line that's up.
pub fn Proofreader.resume_leftovers(edit self, top_line: Int) {
  @gone = @leftovers.filter(each => each.line < top_line)
}

// Ends the utterance, and returns the words of each correction that it needs. The slots have the
// repairs that are shown.
pub fn Proofreader.finish(
  edit self,
  heard: [Word],
  slots: [Slot],
  upcoming: [Upcoming],
  leftovers: [Placed],
  top_line: Int,
) -> List<List<Word>> {
  var shown = replace(edit @gone, [])
  for slot in slots {
    if slot.line >= top_line and slot.shown is some(word) {
      shown.push(Placed { word, line: slot.line })
    }
  }

  @leftovers = copy shown.last_items(count_leftovers(shown, heard, leftovers))
  seen = shown.map(each => each.word) + upcoming.map(each => each.word)
  spans = mistakes.corrections_for(seen, heard, @leftovers.size, @minor_keys)
  spans.map(span => copy span.of(heard))
}

// How many of the last words shown stand for the captioner's leftovers. They're the same words,
// unless a partial result revised some of those long after they had left.
fn count_leftovers(shown: [Placed], heard: [Word], leftovers: [Placed]) -> Size {
  same = shown.common_suffix(leftovers).size
  if same == leftovers.size { return same }

  revised = heard.map(word => word.key()) + keys_of(leftovers[..leftovers.size - same])
  outcomes = outcomes_of(align_words(Keys(revised), Keys(keys_of(shown[..shown.size - same]))))
  shown.size - heard_count(outcomes[..heard.size])
}

fn keys_of(placed: [Placed]) -> List<Text> { placed.map(each => each.word.key()) }
