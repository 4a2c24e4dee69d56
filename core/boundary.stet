// A boundary remembers that the start of a result stands for the shown words up to some point, so
// that what follows it is new speech. An alignment alone would take that speech for repairs of the
// shown words that it had nothing else for.
//
// Three things make a boundary, and each has its module: a rewriting, a reply and leftovers. This
// one finds a boundary again in later results, and pieces.stet aligns them on each side of it.

import ./align { Outcome, align, heard_count, kept_end, outcomes_of }
import ./dropped { unmatch_dropped_words }
import ./punctuation { WordCount }

// The versions of an utterance that are being aligned, as the keys of their real words.
pub data Versions {
  // The words that have been shown, and then those that are waiting.
  known: [Text],
  // How many of those have been shown.
  shown: WordCount,
  // The new result, and the one before it.
  heard: [Text],
  previous: [Text],
}

// `:leftovers` holds the utterance's first result, which didn't carry on with all of them.
pub type Cause = rewriting | reply | leftovers(List<Text>)

pub data Boundary {
  // Where the shown words that were replaced are among the known ones. The boundary is at `end`.
  start: WordCount,
  end: WordCount,
  // The replaced words that haven't come back.
  replaced: List<Text>,
  // The result up to the boundary. It ends in the words that took their place, if any did.
  guess: List<Text>,
  // Words after the guess that aren't new speech: replaced ones that have come back, or those that
  // a rewriting cut off the result before it.
  rest: List<Text> = [],
  cause: Cause,
}

// Aligns the result with the guess, the rest and the known words after the boundary.
pub fn Boundary.outcomes_in(self, versions: Versions) -> List<Outcome> {
  Versions { known, heard, previous, .. } = versions
  expected = @guess + @rest + known[@end..]
  outcomes_of(unmatch_dropped_words(align(expected, heard), expected, heard, previous))
}

// Where the boundary is in the result, if that's clear.
pub fn Boundary.find_in(self, versions: Versions) -> WordCount? {
  heard = versions.heard
  outcomes = @outcomes_in(versions)
  guess_end = try @guess_end(outcomes, heard)

  // A word that's already known as later speech isn't one coming back.
  later = outcomes[@guess.size + @rest.size..].first_where(each => each.is_kept)
  added = heard[guess_end..if later is some(next) { next.heard_end - 1 } else { heard.size }]

  // A reply that shares a word with the replaced ones may be those words, under another label.
  if @cause is :reply and added.any(key => @replaced.has(key)) { return none }
  guess_end + @coming_back(added)
}

// Where the guess ends in the result. If its last word has changed, only a word after it can show
// that. Without one, nothing tells its new version from new speech.
pub fn Boundary.guess_end(self, outcomes: [Outcome], heard: [Text]) -> WordCount? {
  guessed = outcomes[..@guess.size]
  if kept_end(guessed) == guessed.size { return heard_count(guessed) }

  // A replaced word doesn't show it, since the result may have gone back to those.
  between = try outcomes[@guess.size..].find_where(each => each.is_kept)
  next = outcomes[@guess.size + between].heard_end - 1
  if between >= @rest.size and @replaced.has(heard[next]) { return none }
  max(heard_count(guessed), next - between)
}

// How many of the words after the guess are coming back. The first may be any replaced word, and
// the others have to follow it as they did before. Words that were cut off come back too, if a
// replaced one would otherwise be shown twice.
pub fn Boundary.coming_back(self, added: [Text]) -> WordCount {
  restored = @rest.common_prefix(added)
  var count: Size = if restored.any(word => @replaced.has(word)) { restored.size } else { 0 }
  for at in 0..@replaced.size {
    count = max(count, @replaced[at..].common_prefix(added).size)
  }

  count
}

// Notes the words that have come back, and the replaced ones that are still missing after them.
pub fn Boundary.take_back(edit self, words: [Text], missing: [Text]) {
  // One word may yet turn into new speech, as "a" does into "and". Two or more join the guess, and
  // are then revised like any other shown words.
  if words.size < 2 {
    @rest = copy words
  } else {
    self = Boundary { ..self, replaced: copy missing, guess: @guess + words, rest: [] }
  }
}
