// Punctuation that stands alone, as the "?" of "Tu viens ?" does, takes no part in aligning words.
// Otherwise new speech before it would be an insertion, and a word in its place a repair.

import ./align { Step, align }
import ./words { is_only_punctuation }

pub fn without_punctuation(keys: [Text]) -> List<Text> {
  keys.filter(key => not is_only_punctuation(key))
}

// Like `align`, but it pairs no word with punctuation, and gives up none to keep some.
pub fn align_words(before: [Text], after: [Text]) -> List<Step> {
  with_punctuation(align(without_punctuation(before), without_punctuation(after)), before, after)
}

// Adds the steps for the punctuation to those that align the words. It goes with the word before
// it, as if there were no space, so the words that are added after that one come after it too.
pub fn with_punctuation(word_steps: [Step], before: [Text], after: [Text]) -> List<Step> {
  claim result.count(step => step is not :inserted) == before.size
  claim if before.is_prefix_of(after) {
    every step in result { step is :kept }
  }

  if after.strip_prefix(before) is not none { return List.filled(before.size, Step.kept) }

  var steps = List<Step>(), i = 0, j = 0
  for word_step in word_steps {
    invariant steps.count(step => step is not :inserted) == i

    (shown, heard) = (leading_punctuation(before[i..]), leading_punctuation(after[j..]))
    if shown.size + heard.size > 0 {
      paired = align(shown, heard)
      steps.extend(paired)
      steps.grow_by(heard.size - paired.count(step => step is not :removed), :inserted)
    }

    steps.push(word_step)
    i += shown.size + (if word_step is :inserted { 0 } else { 1 })
    j += heard.size + (if word_step is :removed { 0 } else { 1 })
  }

  steps + align(before[i..], leading_punctuation(after[j..]))
}

fn leading_punctuation(keys: [Text]) -> [Text] {
  keys[..keys.find_where(key => not is_only_punctuation(key)) else keys.size]
}
