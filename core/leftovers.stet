// Carries words over from one utterance to the next.

import ./align { Outcome, align, heard_count, kept_end, outcomes_of }
import ./boundary { Boundary, Versions }
import ./punctuation { WordCount }

// An utterance that starts with the first of the leftovers may go on differently. This returns a
// boundary after those that its first result doesn't carry on with, so that they use up none of its
// words. A match past the first difference is only trusted if most of them match.
pub fn first_boundary(leftovers: [Text], heard: [Text]) -> Boundary? {
  outcomes = outcomes_of(align(leftovers, heard))
  has_most = outcomes.count(each => each.is_kept) * 2 > leftovers.size
  carried = if has_most { kept_end(outcomes) } else { leftovers.common_prefix(heard).size }
  if carried == leftovers.size { return none }

  Boundary {
    start: carried,
    end: leftovers.size,
    replaced: copy leftovers[carried..],
    guess: copy heard[..heard_count(outcomes[..carried])],
    cause: :leftovers(copy heard),
  }
}

// If the shown words only go on past the guess, as leftovers do, they come back in their own place.
// That counts even if the result needed no aligning in pieces, or changes a word before them.
pub fn take_back_in_place(edit boundary: Boundary, known: [Text], outcomes: [Outcome]) {
  missing = known[..boundary.end].strip_prefix(boundary.guess) else return
  if missing != boundary.replaced { return }

  guess_end = heard_count(outcomes[..boundary.guess.size])
  var count: Size = 0
  for outcome in outcomes[boundary.guess.size..boundary.end] {
    if not outcome.is_kept or outcome.heard_end != guess_end + count + 1 { break }
    count += 1
  }

  if count > boundary.rest.size { boundary.take_back(missing[..count], missing[count..]) }
}

// The boundary once all the misheard words in a later result have been passed, if it has any.
pub fn past_misheard_words(boundary: Boundary, versions: Versions) -> Boundary? {
  var further = try past_misheard_word(boundary, versions)
  while past_misheard_word(further, versions) is some(next) { further = next }
  further
}

// If a later result has the leftover word that's due next after a single different word, that one
// was misheard. Both join the guess, with any leftovers that follow. The misheard word may have
// been shown as new speech by now, so the guess then stands for all the shown words.
fn past_misheard_word(boundary: Boundary, versions: Versions) -> Boundary? {
  :leftovers(first_result) = boundary.cause else return none
  heard = versions.heard
  outcomes = boundary.outcomes_in(versions)
  guess_end = try boundary.guess_end(outcomes, heard)
  may_be_first = versions.known.has(try heard.get(guess_end - 1))
  (misheard, due) = try find_misheard(boundary, heard[guess_end..], may_be_first)
  at = guess_end + misheard

  // The due word has to be one that this result adds.
  later = outcomes[boundary.guess.size + boundary.rest.size..]
  if later.any(each => each.is_kept and each.heard_end != at + 1) { return none }
  if first_result.strip_prefix(heard[..at + 2]) is not none { return none }

  back = boundary.replaced[due..].common_prefix(heard[at + 1..]).size
  Boundary {
    ..boundary,
    replaced: copy boundary.replaced[due + back..],
    end: versions.shown,
    guess: copy heard[..at + 1 + back],
    rest: [],
  }
}

// Where the words after the guess have a misheard one, and which replaced word follows it. It can
// only be the first of them if the guess ends in a word that has come back.
fn find_misheard(boundary: Boundary, added: [Text], may_be_first: Bool) -> (WordCount, WordCount)? {
  well_heard = boundary.coming_back(added)
  for start in 0..boundary.replaced.size {
    at = boundary.replaced[start..].common_prefix(added).size
    if at + 2 <= well_heard or (at == 0 and not (start == 0 and may_be_first)) { continue }
    due = start + at + 1
    if added.get(at + 1) is some(word) and boundary.replaced.get(due) == word { return (at, due) }
  }

  none
}
