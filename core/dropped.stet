// Keeps new speech from being matched with words that an earlier result dropped.
//
// Those words are still known if they couldn't be taken off the screen, and an alignment keeps as
// many as it can. So once "two hundred and five dollars" has become "205 dollars", it would rather
// find "and five" than "dollars" in "205 dollars and five cents", and leave no new speech at all.

import ./align { Step, align, heard_count, kept_end, outcomes_of }
import ./punctuation { WordCount }

// The steps align `known` with the result `heard`, and `previous` is the result before that. If
// they reach past a word that both results start with, this aligns the start as it was in
// `previous`. The word has to be in `known[first..]`.
pub fn unmatch_dropped_words(
  take steps: List<Step>,
  known: [Text],
  heard: [Text],
  previous: [Text],
  first: WordCount = 0,
) -> List<Step> {
  claim if (old steps).count(step => step is not :inserted) == known.size {
    result.count(step => step is not :inserted) == known.size
  }

  outcomes = outcomes_of(steps)
  unchanged = previous.common_prefix(heard).size
  if heard_count(outcomes) <= unchanged { return steps }

  earlier_steps = align(known, previous)
  earlier = outcomes_of(earlier_steps)
  at = earlier.find_last_where(each => each.is_kept and each.heard_end <= unchanged)
    else return steps
  heard_end = earlier[at].heard_end
  if at < first or heard_count(outcomes[..at]) < heard_end { return steps }

  // If the steps find that word or the last one further on, `previous` may only have stopped short,
  // and they mustn't be shown twice. But whatever follows a rewriting is new speech.
  is_found_later = outcomes[at].is_kept or kept_end(outcomes) == known.size
  ends_both = at == known.size - 1 and heard_end == previous.size
  follows_rewriting = ends_both and earlier_steps.has(:replaced) and earlier_steps.has(:removed)
  if is_found_later and not follows_rewriting { return steps }

  steps_for(earlier_steps, at + 1) + align(known[at + 1..], heard[heard_end..])
}

// The steps up to the last of the first `count` known words.
fn steps_for(steps: [Step], count: Size) -> List<Step> {
  claim result.count(step => step is not :inserted) == count

  var end = 0, done = 0
  while done < count {
    if steps[end] is not :inserted { done += 1 }
    end += 1
  }

  copy steps[..end]
}
