// Carries words over from one utterance to the next. Some recognizers finalize only the start of
// their last guess, and begin the next utterance with the rest, which mustn't be shown twice.
//
// This file follows those words in order:
// 1. A final result leaves them over, and those that stay on the screen are outdated.
// 2. If the next utterance starts with the first of them, they all become its shown words.
// 3. A boundary after those that its first result lacks keeps them from using up new speech.
// 4. Later results take them back, as they come again in their place or past a misheard word.
// 5. If corrections are on, they're also found among the words as the viewer read them.

import ./align { Outcome, align, heard_count, kept_end, outcomes_of }
import ./boundary { Boundary, Versions }
import ./punctuation { Keys, WordCount, align_words, first_word, has_word }
import ./slots { Placed, Slot, heard_end, keys_of }
import ./words { Word }

// A recognizer that carries words over sends them again promptly. Later, they've been said afresh.
const lifetime = 2s

pub type Leftovers {
  pub readonly words: List<Placed> = [],
  // The first of them that's a real word.
  first: Placed? = none,
  // When the final result arrived.
  left_at: Duration = 0s,
  // Whether it had no words at all.
  is_abandoned: Bool = false,
}

pub fn Leftovers.empty() -> Leftovers { Leftovers {} }

// The last words shown, if a final result stops short of them and its repairs didn't remove them.
pub fn Leftovers.of(repaired: [Slot], heard: [Word], now: Duration) -> Leftovers {
  slots = repaired[heard_end(repaired)..]
  Leftovers {
    words: slots.filter_map(slot => slot.placed()),
    first: slots.first_where(slot => slot.shows_word())?.placed(),
    left_at: now,
    is_abandoned: not has_word(heard),
  }
}

// Only a word can tell whether they're being carried over, so punctuation alone settles nothing.
pub fn Leftovers.are_undecided_by(self, heard: [Word]) -> Bool {
  not @words.is_empty() and not has_word(heard)
}

// Whether an utterance that starts with this result goes on from them. The lines before
// `first_line` have left or been wiped.
pub fn Leftovers.are_carried_over_by(self, heard: [Word], now: Duration, first_line: Int) -> Bool {
  first = @first else return false
  first_heard = first_word(heard) else return false

  // Nothing is carried over from an abandoned guess whose start the viewer can't see any more.
  is_forgotten = now - @left_at > lifetime or (@is_abandoned and first.line < first_line)
  first.word.says_the_same_as(first_heard) and not is_forgotten
}

// An utterance that starts with the first of the leftovers may go on differently. This returns a
// boundary after those that its first result doesn't carry on with, so that they use up none of its
// words. A match past the first difference is only trusted if most of them match.
pub fn first_boundary(leftovers: [Text], heard: [Text]) -> Boundary? {
  outcomes = outcomes_of(align(leftovers, heard))
  has_most = outcomes.count(each => each.is_kept) * 2 > leftovers.size
  carried = if has_most { kept_end(outcomes) } else { leftovers.common_prefix(heard).size }
  if carried == leftovers.size { return none }

  Boundary {
    start: carried,
    end: leftovers.size,
    replaced: copy leftovers[carried..],
    guess: copy heard[..heard_count(outcomes[..carried])],
    cause: :leftovers(copy heard),
  }
}

// If the shown words only go on past the guess, as leftovers do, they come back in their own place.
// That counts even if the result needed no aligning in pieces, or changes a word before them.
pub fn take_back_in_place(edit boundary: Boundary, known: [Text], outcomes: [Outcome]) {
  missing = known[..boundary.end].strip_prefix(boundary.guess) else return
  if missing != boundary.replaced { return }

  guess_end = heard_count(outcomes[..boundary.guess.size])
  var count: Size = 0
  for outcome in outcomes[boundary.guess.size..boundary.end] {
    if not outcome.is_kept or outcome.heard_end != guess_end + count + 1 { break }
    count += 1
  }

  if count > boundary.rest.size { boundary.take_back(missing[..count], missing[count..]) }
}

// The boundary once all the misheard words in a later result have been passed, if it has any.
pub fn past_misheard_words(boundary: Boundary, versions: Versions) -> Boundary? {
  var further = try past_misheard_word(boundary, versions)
  while past_misheard_word(further, versions) is some(next) { further = next }
  further
}

// If a later result has the leftover word that's due next after a single different word, that one
// was misheard. Both join the guess, with any leftovers that follow. The misheard word may have
// been shown as new speech by now, so the guess then stands for all the shown words.
fn past_misheard_word(boundary: Boundary, versions: Versions) -> Boundary? {
  :leftovers(first_result) = boundary.cause else return none
  heard = versions.heard
  outcomes = boundary.outcomes_in(versions)
  guess_end = try boundary.guess_end(outcomes, heard)
  may_be_first = versions.known.has(try heard.get(guess_end - 1))
  (misheard, due) = try find_misheard(boundary, heard[guess_end..], may_be_first)
  at = guess_end + misheard

  // The due word has to be one that this result adds.
  later = outcomes[boundary.guess.size + boundary.rest.size..]
  if later.any(each => each.is_kept and each.heard_end != at + 1) { return none }
  if first_result.strip_prefix(heard[..at + 2]) is not none { return none }

  back = boundary.replaced[due..].common_prefix(heard[at + 1..]).size
  Boundary {
    ..boundary,
    replaced: copy boundary.replaced[due + back..],
    end: versions.shown,
    guess: copy heard[..at + 1 + back],
    rest: [],
  }
}

// Where the words after the guess have a misheard one, and which replaced word follows it. It can
// only be the first of them if the guess ends in a word that has come back.
fn find_misheard(boundary: Boundary, added: [Text], may_be_first: Bool) -> (WordCount, WordCount)? {
  well_heard = boundary.coming_back(added)
  for start in 0..boundary.replaced.size {
    at = boundary.replaced[start..].common_prefix(added).size
    if at + 2 <= well_heard or (at == 0 and not (start == 0 and may_be_first)) { continue }
    due = start + at + 1
    if added.get(at + 1) is some(word) and boundary.replaced.get(due) == word { return (at, due) }
  }

  none
}

// How many of the last words that the viewer read stand for the leftovers of the final result
// `heard`. They're the same words, unless a partial result revised some long after they had left.
pub fn Leftovers.count_among(self, read_words: [Placed], heard: [Word]) -> Size {
  same = read_words.common_suffix(@words).size
  if same == @words.size { return same }

  revised = Keys(heard.map(word => word.key()) + keys_of(@words[..@words.size - same]))
  outcomes = outcomes_of(align_words(revised, Keys(keys_of(read_words[..read_words.size - same]))))
  read_words.size - heard_count(outcomes[..heard.size])
}
