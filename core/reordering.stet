// Finds the words that a result has only moved later. An alignment keeps words in their order, so
// it takes each of those for one word that was dropped and another that's new.
//
// Sometimes that's right, as when "the cat" becomes "a cat on the mat", and to take the two for one
// word would leave a gap in new speech. So a word has only moved if the previous result had it, and
// had every word that it passes.

import ./align { Step }
import ./words { is_only_punctuation }

// The word that the alignment drops at `step` is at `to` in the new result.
pub data Reordering { step: Size, to: Size }

// A step that keeps no word, with the word that it drops and the place of the one that it adds.
type Edit { step: Size, dropped: Str?, added: Size? }

// The steps align `before` with `after`, and `previous` is the result that `after` replaces.
pub fn reorderings(
  steps: [Step],
  before: [Text],
  after: [Text],
  previous: [Text],
) -> List<Reordering> {
  claim if (every step in steps { step is :kept }) { result.is_empty() }

  edits = edits_of(steps, before, after)
  dropped = Set.of(edits.filter_map(each => each.dropped))
  if not edits.any(each => each.added is some(at) and dropped.has(after[at])) { return [] }

  // How many times the previous result had each word, besides those that are kept.
  var spare = Map<Text, Int>()
  for word in previous { spare.increment(word) }
  for word in after { spare.get_or_insert(word, 0) -= 1 }
  for each in edits {
    if each.added is some(at) { spare.increment(after[at]) }
  }

  var found = List<Reordering>(), on_the_move = List<Edit>()
  for each in edits {
    if each.dropped is not none { on_the_move.push(each) }
    to = each.added else continue
    edit left = spare.get_or_insert(after[to], 0)
    left -= 1
    if left < 0 {
      on_the_move.clear()
    } else if on_the_move.find_last_where(earlier => earlier.dropped == after[to]) is some(at) {
      found.push(Reordering { step: on_the_move.remove(at).step, to })
    }
  }

  found
}

fn edits_of(steps: [Step], before: [Text], after: [Text]) -> List<Edit> {
  claim if (every step in steps { step is :kept }) {
    every each in result { each.dropped is none }
  }

  var edits = List<Edit>(), i = 0, j = 0
  for step, outcome in steps {
    if outcome is not :kept
        and not is_only_punctuation(if outcome is :inserted { after[j] } else { before[i] }) {
      // A stammer, as in "I I think", has been tidied away and not moved.
      is_dropped = outcome is not :inserted
        and before[..i].last_where(key => not is_only_punctuation(key)) != before[i]
      edits.push(Edit {
        step,
        dropped: if is_dropped { some(before[i][..]) } else { none },
        added: if outcome is :removed { none } else { some(j) },
      })
    }

    if outcome is not :inserted { i += 1 }
    if outcome is not :removed { j += 1 }
  }

  for at in j..after.size {
    if is_only_punctuation(after[at]) { continue }
    edits.push(Edit { step: steps.size, dropped: none, added: at })
  }

  edits
}
