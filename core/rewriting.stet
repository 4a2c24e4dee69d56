// Finds where a result puts fewer words in the place of the last ones shown, as when "ten thirty a
// m" becomes "10:30am". Those few stand for all of them, so a boundary goes after them.

import ./align { Step, heard_count, kept_end, outcomes_of }
import ./boundary { Boundary, Versions }
import ./punctuation { WordCount }

// Adds a boundary if the result that these steps align makes a rewriting. It can't replace any of
// the first `settled` known words.
pub fn note_rewriting(
  edit boundaries: List<Boundary>,
  steps: [Step],
  versions: Versions,
  settled: WordCount,
) {
  made = find(steps, versions, settled) else return
  waiting = versions.known.size - versions.shown
  add(edit boundaries, made, versions.previous[..max(versions.previous.size - waiting, 0)])
}

fn find(steps: [Step], versions: Versions, settled: WordCount) -> Boundary? {
  if not steps.has(:removed) { return none }
  Versions { known, shown, heard, .. } = versions
  all_outcomes = outcomes_of(steps)
  outcomes = all_outcomes[..shown]
  guess = heard[..heard_count(outcomes)]
  kept = kept_end(outcomes)
  if guess.size - heard_count(outcomes[..kept]) >= shown - kept { return none }

  // With no word in their place, the result only stops short of them.
  start = max(kept, settled)
  replaced = known[start..shown]
  if guess.size == heard_count(outcomes[..start]) { return none }

  // Words that have only been moved earlier haven't been replaced.
  if replaced.all(word => heard.count(key => key == word) >= known.count(key => key == word)) {
    return none
  }

  Boundary { start, end: shown, replaced: copy replaced, guess: copy guess, cause: :rewriting }
}

// A new rewriting takes the place of the boundaries that it overlaps, unless it only stretches one
// over more shown words. `previous` is what the last result had for the shown words.
fn add(edit boundaries: List<Boundary>, made: Boundary, previous: [Text]) {
  var before = copy previous, cause = made.cause
  if boundaries.last() is some(latest) and latest.end == made.end {
    // Its words may have been revised since, and the last result then knows better what's cut off.
    remembered = latest.guess + latest.rest
    if remembered.strip_prefix(made.guess) is not none { before = remembered }
    if latest.cause is :leftovers(_) { cause = latest.cause }
  }

  boundaries.retain(
    each => each.end <= made.start or (each.end < made.end and each.guess == made.guess)
  )
  boundaries.push(Boundary { ..made, rest: copy (before.strip_prefix(made.guess) else []), cause })
}
