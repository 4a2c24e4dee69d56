// Aligns a result in pieces that end at the utterance's boundaries, so that no word after a
// boundary is paired with one before it.

import ./align { Step, align, kept_end, outcomes_of }
import ./boundary { Boundary, Versions }
import ./dropped { unmatch_dropped_words }
import ./leftovers { past_misheard_words, take_back_in_place }
import ./punctuation { WordCount }
import ./rewriting { note_rewriting }

type Alignment {
  steps: List<Step>,
  // Where the last piece starts among the known words.
  last_piece: WordCount = 0,
  // The last boundary that both the result and the shown words go on past. A new rewriting can't
  // reach back over it.
  settled: WordCount = 0,
}

// Aligns the result with the known words. It also brings the boundaries up to date, and adds one if
// the result makes a rewriting.
pub fn align_at_boundaries(versions: Versions, edit boundaries: List<Boundary>) -> List<Step> {
  claim result.count(step => step is not :inserted) == versions.known.size
  claim if versions.known.is_prefix_of(versions.heard) {
    every step in result { step is :kept }
  }

  // If a repair has pushed replaced words off the open line, they're waiting like any others.
  boundaries.retain(each => each.end <= versions.shown)
  aligned = if versions.heard.strip_prefix(versions.known) is not none {
    Alignment { steps: align(versions.known, versions.heard) }
  } else {
    align_revised(versions, edit boundaries)
  }

  if not boundaries.is_empty() {
    outcomes = outcomes_of(aligned.steps)
    for edit each in boundaries { take_back_in_place(edit each, versions.known, outcomes) }
  }

  note_rewriting(edit boundaries, aligned.steps, versions, aligned.settled)
  aligned.steps
}

// Aligns a result that does more than add to the known words.
fn align_revised(versions: Versions, edit boundaries: List<Boundary>) -> Alignment {
  claim result.steps.count(step => step is not :inserted) == versions.known.size

  // The previous result took a misheard word for new speech, so its alignment is no guide.
  if boundaries.first() is some(first) and past_misheard_words(first, versions) is some(further) {
    boundaries = [further]
    return align_in_pieces(versions, edit boundaries)
  }

  Versions { known, heard, previous, .. } = versions
  var aligned = align_in_pieces(versions, edit boundaries)
  aligned.steps =
    unmatch_dropped_words(take aligned.steps, known, heard, previous, aligned.last_piece)
  aligned
}

fn align_in_pieces(versions: Versions, edit boundaries: List<Boundary>) -> Alignment {
  claim result.steps.count(step => step is not :inserted) == versions.known.size

  Versions { known, shown, heard, .. } = versions
  var steps = List<Step>(), known_done: Size = 0, heard_done = 0, settled: Size = 0
  for edit boundary in boundaries {
    invariant steps.count(step => step is not :inserted) == known_done

    heard_end = boundary.find_in(versions) else continue
    if heard_end < heard_done { continue }

    piece = align(known[known_done..boundary.end], heard[heard_done..heard_end])

    // A result that stops at the guess, or has other words up to there, may only do so for a
    // moment.
    if heard.strip_prefix(boundary.guess) is some(after) and not after.is_empty() {
      goes_past = boundary.guess.size + boundary.rest.size <= heard_end < heard.size
      if goes_past and boundary.end < shown { settled = boundary.end }
      missing = known[known_done + kept_end(outcomes_of(piece))..boundary.end]
      boundary.take_back(heard[boundary.guess.size..heard_end], missing)
    }

    known_done = boundary.end
    heard_done += piece.count(step => step is not :removed)
    steps.append(piece)
  }

  steps.append(align(known[known_done..], heard[heard_done..]))
  Alignment { steps, last_piece: known_done, settled }
}
