// Finds the words that a result has only moved later. An alignment keeps words in their order, so
// it takes each of those for one word that was dropped and another that's new.
//
// Sometimes that's right, as when "the cat" becomes "a cat on the mat", and to take the two for one
// word would leave a gap in new speech. So a word has only moved if the previous result had it, and
// had every word that it passes.

import ./align { Step }
import ./punctuation { WordCount }

// The word that the alignment drops from `before` is at `to` in the new result.
pub data Reordering { from: WordCount, to: WordCount }

// A step that keeps no word, with the positions of the word that it drops and the one that it adds.
type Edit { dropped: WordCount?, added: WordCount? }

// The steps align `before` with `after`, and `previous` is the result that `after` replaces. All
// three are the keys of real words.
pub fn reorderings(
  steps: [Step],
  before: [Text],
  after: [Text],
  previous: [Text],
) -> List<Reordering> {
  claim if (every step in steps { step is :kept }) { result.is_empty() }

  edits = edits_of(steps, before, after.size)
  dropped = Set.of(edits.filter_map(each => before[try each.dropped][..]))
  if not edits.any(each => each.added is some(at) and dropped.has(after[at])) { return [] }

  // How many times the previous result had each word, besides those that are kept.
  var spare = Map<Text, Int>()
  for word in previous { spare.increment(word) }
  for word in after { spare.get_or_insert(word, 0) -= 1 }
  for each in edits {
    if each.added is some(at) { spare.increment(after[at]) }
  }

  var found = List<Reordering>(), on_the_move = List<WordCount>()
  for each in edits {
    if each.dropped is some(from) { on_the_move.push(from) }
    to = each.added else continue
    edit left = spare.get_or_insert(after[to], 0)
    left -= 1
    if left < 0 {
      on_the_move.clear()
    } else if on_the_move.find_last_where(from => before[from] == after[to]) is some(at) {
      found.push(Reordering { from: on_the_move.remove(at), to })
    }
  }

  found
}

fn edits_of(steps: [Step], before: [Text], after_size: WordCount) -> List<Edit> {
  claim if (every step in steps { step is :kept }) {
    every each in result { each.dropped is none }
  }

  var edits = List<Edit>(), i = 0, j = 0
  for step in steps {
    if step is not :kept {
      // A stammer, as in "I I think", has been tidied away and not moved.
      is_dropped = step is not :inserted and before[..i].last() != before[i]
      edits.push(Edit {
        dropped: if is_dropped { some(i) } else { none },
        added: if step is :removed { none } else { some(j) },
      })
    }

    if step is not :inserted { i += 1 }
    if step is not :removed { j += 1 }
  }

  for at in j..after_size { edits.push(Edit { dropped: none, added: at }) }
  edits
}
