// Remembers where a result put fewer words in the place of the last ones shown, as when "ten thirty
// a m" becomes "10:30am". Those few stand for all of them, so what follows them is new speech. An
// alignment alone would take it for repairs of the shown words that it had left over.
//
// Words are given by their keys, without any punctuation that stands alone. `known` is the current
// utterance's words that have been shown or are waiting, and `keys` is a new result.

import ./align { Outcome, Step, align, heard_count, kept_end, outcomes_of }
import ./dropped { mend }

// Why the words after the few are new speech. Before a `:reply`, the few may be no words at all.
// `:leftovers` holds the utterance's first result, which didn't carry on with all of them.
pub type Cause = fewer_words | reply | leftovers(List<Text>)

pub data Rewriting {
  // Where the shown words that were replaced are in `known`, and those that haven't come back.
  start: Size,
  end: Size,
  replaced: List<Text>,
  // The result up to the last of the few.
  guess: List<Text>,
  // Words after the few that aren't new speech: replaced ones that have come back, or those that
  // the rewriting cut off the result before it.
  rest: List<Text>,
  cause: Cause = :fewer_words,
}

// Aligns a result so that no word after a rewriting is paired with one that it replaced. It brings
// the rewritings up to date, and adds the one that the result makes, if any. The first `shown` of
// the known words have been shown, and `previous` is the last result.
pub fn align_rewritten(
  known: [Text],
  shown: Size,
  keys: [Text],
  previous: [Text],
  edit rewritings: List<Rewriting>,
) -> List<Step> {
  claim result.count(step => step is not :inserted) == known.size
  claim if known.is_prefix_of(keys) {
    every step in result { step is :kept }
  }

  // If a repair has pushed replaced words off the open line, they're waiting like any others.
  rewritings.retain(each => each.end <= shown)
  (steps, passed) = if keys.strip_prefix(known) is not none {
    (align(known, keys), 0)
  } else {
    align_in_pieces(known, shown, keys, previous, edit rewritings)
  }

  if not rewritings.is_empty() {
    outcomes = outcomes_of(steps)
    for edit each in rewritings { each.take_back_in_place(known, outcomes) }
  }

  if steps.has(:removed)
      and made_by(outcomes_of(steps)[..shown], passed, known, keys) is some(made) {
    add(edit rewritings, made, previous[..max(previous.size - (known.size - shown), 0)])
  }

  steps
}

// A new utterance starts with the first of the words that the last one left over, but may go on
// differently. This returns a rewriting of those that it doesn't carry on with, so that they use up
// none of its words. A match past the first difference is only trusted if most of them match.
pub fn of_leftovers(leftovers: [Text], keys: [Text]) -> Rewriting? {
  outcomes = outcomes_of(align(leftovers, keys))
  has_most = outcomes.count(each => each.is_kept) * 2 > leftovers.size
  carried = if has_most { kept_end(outcomes) } else { leftovers.common_prefix(keys).size }
  if carried == leftovers.size { return none }

  guess = keys[..heard_count(outcomes[..carried])]
  Rewriting {
    start: carried,
    end: leftovers.size,
    replaced: copy leftovers[carried..],
    guess: copy guess,
    rest: [],
    cause: :leftovers(copy keys),
  }
}

// Each piece ends with a rewriting. Also returns the end of the last one that has more words after
// it, both on the screen and in the result.
fn align_in_pieces(
  known: [Text],
  shown: Size,
  keys: [Text],
  previous: [Text],
  edit rewritings: List<Rewriting>,
) -> (List<Step>, Size) {
  claim result.0.count(step => step is not :inserted) == known.size

  var has_misheard = false
  while rewritings.first()?.past_misheard_word(known, shown, keys, previous) is some(further) {
    (rewritings, has_misheard) = ([further], true)
  }

  var steps = List<Step>(), known_done = 0, heard_done = 0, passed: Size = 0
  for edit rewriting in rewritings {
    invariant steps.count(step => step is not :inserted) == known_done

    heard_end = rewriting.end_in(known, keys, previous) else continue
    if heard_end < heard_done { continue }

    piece = align(known[known_done..rewriting.end], keys[heard_done..heard_end])

    // A result that stops at the few, or has other words up to them, may only do so for a moment.
    if keys.strip_prefix(rewriting.guess) is some(after) and not after.is_empty() {
      goes_on = rewriting.guess.size + rewriting.rest.size <= heard_end < keys.size
      if goes_on and rewriting.end < shown { passed = rewriting.end }
      missing = known[known_done + kept_end(outcomes_of(piece))..rewriting.end]
      rewriting.take_back(keys[rewriting.guess.size..heard_end], missing)
    }

    known_done = rewriting.end
    heard_done += piece.count(step => step is not :removed)
    steps.append(piece)
  }

  steps.append(align(known[known_done..], keys[heard_done..]))

  // The last result's alignment is no guide if it took a misheard word for new speech.
  if has_misheard { return (steps, passed) }
  (mend(steps, known, keys, previous, first: known_done), passed)
}

// The rewriting that a result makes, given what became of the shown words. The first `passed` of
// them end in an earlier rewriting, which the result goes on from.
fn made_by(outcomes: [Outcome], passed: Size, known: [Text], keys: [Text]) -> Rewriting? {
  guess = keys[..heard_count(outcomes)]
  kept = kept_end(outcomes)
  if guess.size - heard_count(outcomes[..kept]) >= outcomes.size - kept { return none }

  // With no word in their place, the result only stops short of them.
  start = max(kept, passed)
  replaced = known[start..outcomes.size]
  if guess.size == heard_count(outcomes[..start]) { return none }

  // Words that have only been moved earlier haven't been replaced.
  if replaced.all(word => keys.count(key => key == word) >= known.count(key => key == word)) {
    return none
  }

  Rewriting { start, end: outcomes.size, replaced: copy replaced, guess: copy guess, rest: [] }
}

// A new rewriting takes the place of those that it overlaps, unless it only stretches one over more
// shown words. `previous` is what the last result had for the shown words.
fn add(edit rewritings: List<Rewriting>, made: Rewriting, previous: [Text]) {
  var before = copy previous, cause = made.cause
  if rewritings.last() is some(latest) and latest.end == made.end {
    // Its words may have been revised since, and the last result then knows better what's cut off.
    remembered = latest.guess + latest.rest
    if remembered.strip_prefix(made.guess) is not none { before = remembered }
    if latest.cause is :leftovers(_) { cause = latest.cause }
  }

  rewritings.retain(
    each => each.end <= made.start or (each.end < made.end and each.guess == made.guess)
  )
  rewritings.push(Rewriting { ..made, rest: copy (before.strip_prefix(made.guess) else []), cause })
}

// Aligns a result with the known words as the rewriting has them.
fn Rewriting.outcomes_in(self, known: [Text], keys: [Text], previous: [Text]) -> List<Outcome> {
  rewritten = @guess + @rest + known[@end..]
  outcomes_of(mend(align(rewritten, keys), rewritten, keys, previous))
}

// How many of a result's words stand for the known ones up to `end`, if that's clear.
fn Rewriting.end_in(self, known: [Text], keys: [Text], previous: [Text]) -> Size? {
  outcomes = @outcomes_in(known, keys, previous)
  few_end = try @few_end(outcomes, keys)

  // A word that's already known as later speech isn't one coming back.
  later = outcomes[@guess.size + @rest.size..].first_where(each => each.is_kept)
  added = keys[few_end..if later is some(next) { next.heard_end - 1 } else { keys.size }]

  // A reply that shares a word with the replaced ones may be those words, under another label.
  if @cause is :reply and added.any(key => @replaced.has(key)) { return none }
  few_end + @coming_back(added)
}

// If the last of the few has changed, only a word after them can show where they end. Without one,
// nothing tells their new version from new speech.
fn Rewriting.few_end(self, outcomes: [Outcome], keys: [Text]) -> Size? {
  guessed = outcomes[..@guess.size]
  if kept_end(guessed) == guessed.size { return heard_count(guessed) }

  // A replaced word doesn't show it, since the result may have gone back on the rewriting.
  between = try outcomes[@guess.size..].find_where(each => each.is_kept)
  next = outcomes[@guess.size + between].heard_end - 1
  if between >= @rest.size and @replaced.has(keys[next]) { return none }
  max(heard_count(guessed), next - between)
}

// How many of the words after the few are coming back. The first may be any replaced word, and the
// others have to follow it as they did before. Words that were cut off come back too, if a replaced
// one would otherwise be shown twice.
fn Rewriting.coming_back(self, added: [Text]) -> Size {
  restored = @rest.common_prefix(added)
  var count: Size = if restored.any(word => @replaced.has(word)) { restored.size } else { 0 }
  for at in 0..@replaced.size {
    count = max(count, @replaced[at..].common_prefix(added).size)
  }

  count
}

// If a later result has the leftover word that's due next after a single different word, that one
// was misheard. Both join the few, with any leftovers that follow. The misheard word may have been
// shown as new speech by now, so the few then stand for all the shown words.
fn Rewriting.past_misheard_word(
  self,
  known: [Text],
  shown: Size,
  keys: [Text],
  previous: [Text],
) -> Rewriting? {
  :leftovers(first_result) = @cause else return none
  outcomes = @outcomes_in(known, keys, previous)
  few_end = try @few_end(outcomes, keys)
  (misheard, due) = try @find_misheard(keys[few_end..], known.has(try keys.get(few_end - 1)))
  at = few_end + misheard

  // The due word has to be one that this result adds.
  later = outcomes[@guess.size + @rest.size..]
  if later.any(each => each.is_kept and each.heard_end != at + 1) { return none }
  if first_result.strip_prefix(keys[..at + 2]) is not none { return none }

  back = @replaced[due..].common_prefix(keys[at + 1..]).size
  Rewriting {
    ..self,
    replaced: copy @replaced[due + back..],
    end: shown,
    guess: copy keys[..at + 1 + back],
    rest: [],
  }
}

// Where the words after the few have a misheard one, and which replaced word follows it. It can
// only be the first of them if the few end in a word that has come back.
fn Rewriting.find_misheard(self, added: [Text], may_be_first: Bool) -> (Size, Size)? {
  well_heard = @coming_back(added)
  for start in 0..@replaced.size {
    at = @replaced[start..].common_prefix(added).size
    if at + 2 <= well_heard or (at == 0 and not (start == 0 and may_be_first)) { continue }
    due = start + at + 1
    if added.get(at + 1) is some(word) and @replaced.get(due) == word { return (at, due) }
  }

  none
}

// Notes the words that have come back, and the replaced ones that are still missing after them.
fn Rewriting.take_back(edit self, words: [Text], missing: [Text]) {
  // One word may yet turn into new speech, as "a" does into "and". Two or more join the few, and
  // are then revised like any other shown words.
  if words.size < 2 {
    @rest = copy words
  } else {
    self = Rewriting { ..self, replaced: copy missing, guess: @guess + words, rest: [] }
  }
}

// If the shown words only go on past the guess, as leftovers do, they come back in their own place.
// That counts even if the result needed no aligning in pieces, or changes a word before them.
fn Rewriting.take_back_in_place(edit self, known: [Text], outcomes: [Outcome]) {
  missing = known[..@end].strip_prefix(@guess) else return
  if missing != @replaced { return }

  heard = heard_count(outcomes[..@guess.size])
  var count: Size = 0
  for outcome in outcomes[@guess.size..@end] {
    if not outcome.is_kept or outcome.heard_end != heard + count + 1 { break }
    count += 1
  }

  if count > @rest.size { @take_back(missing[..count], missing[count..]) }
}
