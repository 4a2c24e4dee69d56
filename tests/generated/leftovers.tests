// Runs the package against made-up recognizers that leave words over for the next utterance.

import captions { Word }
import random
import ../support/guesses { any_word }
import ../support/session { Session, with_breaks }
import ../support/viewer { check_homes }

// These words are about to start an utterance. If they're those of an abandoned guess whose start
// has left, they're new speech. They then get texts of their own, and the old ones are returned.
fn renew_if_abandoned(edit heard: [Word], session: Session) -> List<Word> {
  gone = session.viewer.lines_gone()
  has_left = gone.any(line => line.words.any(shown => shown.word == heard.first()))
  if not has_left or not session.finals[session.finals.size - 1].words.is_empty() { return [] }

  abandoned = copy heard
  for edit word in heard { word.text += "!" }
  abandoned
}

test "no word is repeated or lost if a final result leaves some for the next utterance" (
  seed: u64,
) {
  var rng = random.new(seed), heard = List<Word>(), abandoned = List<Word>()
  var session = with_breaks(edit rng)
  for n in 0..60 {
    heard.push(any_word(edit rng, "w{n}"))
    if rng.below(5) == 0 {
      rest = heard.split_off(rng.below(heard.size + 1))
      session.call(:final_result, heard, 0s)
      heard = rest
      abandoned.extend(renew_if_abandoned(edit heard, session))
    }

    session.call(:partial, heard, rng.below(5) * 150ms)
  }

  session.finish(heard)
  expect session.viewer.words_read().filter(word => not abandoned.has(word))
    == session.finals.flat_map(utterance => utterance.words)
  expect session.viewer.has_had_no_correction()
}

test "no word is repeated or lost if the next utterance only starts like the leftover words" (
  seed: u64,
) {
  var rng = random.new(seed), heard = List<Word>(), first_cut = 0
  var session = with_breaks(edit rng)
  for n in 0..60 {
    for count in 0..1 + rng.below(4) { heard.push(any_word(edit rng, "w{n}-{count}")) }
    session.call(:partial, heard, rng.below(5) * 150ms)
    for _ in 0..rng.below(3) { session.call(:tick, [], 2s) }
    if rng.below(3) > 0 { continue }

    rest = heard.split_off(first_cut + rng.below(heard.size - first_cut + 1))
    session.call(:final_result, heard, 0s)

    // Any number of them come back, in any number of results, and then the speaker goes elsewhere.
    heard = copy rest[..rng.below(rest.size + 1)]
    var sent = 0
    loop {
      if sent == 0 { _ = renew_if_abandoned(edit heard, session) }
      if rng.below(2) > 0 { break }
      sent += rng.below(heard.size - sent + 1)
      session.call(:partial, heard[..sent], rng.below(2) * 100ms)
    }

    // Those that didn't come back mustn't be left over again. The utterance after that wouldn't
    // start with the first leftover word, and so would be shown afresh (NOTES.md).
    first_cut = if heard.is_empty() { 0 } else { heard.size + 1 }
  }

  session.finish(heard)
  said = session.finals.flat_map(utterance => utterance.words)
  expect session.viewer.words_read().filter(word => said.has(word)) == said
}

// The recognizer goes through a known text of few words. After each final result it starts again
// from the next word, and catches up at any pace.
test "carried-over words stay where they are, however they come back and are said again" (
  seed: u64,
) {
  var rng = random.new(seed), homes = Map<Text, Int>(), start = 0, end = 0, furthest = 0
  var session = with_breaks(edit rng)
  vocabulary = 2 + rng.below(8)

  // Each word has a text of its own. One that repeats another differs only in its punctuation.
  said = List.filled_by(80, n => any_word(edit rng, "w{rng.below(vocabulary)}" + "!".repeat(n)))
  while start < said.size {
    end = min(end + 1 + rng.below(2) * rng.below(6), said.size)
    pause = rng.below(3) * (if end > furthest > 0 { 500ms } else { 50ms })
    check_homes(edit homes, session.call(:partial, said[start..end], pause))
    furthest = max(furthest, end)
    if rng.below(4) > 0 { continue }

    end = start + 1 + rng.below(end - start)
    view = session.call(:final_result, said[start..end], pause)
    check_homes(edit homes, view)
    for shown in view.lines.flat_map(line => line.words) {
      expect (shown.status is :confirmed) == said[..end].has(shown.word)
    }

    start = end
  }

  session.finish([])
  expect session.viewer.words_read() == said
  expect session.viewer.has_had_no_correction()
}

test "an utterance is shown in full once the start of an abandoned guess has left" (seed: u64) {
  var rng = random.new(seed)
  for _ in 0..20 {
    var session = with_breaks(edit rng)
    guess = List.filled_by(1 + rng.below(8), _ => any_word(edit rng, "w{rng.below(3)}"))
    session.call(:partial, guess, 0s)
    session.catch_up(1s)
    session.call(:final_result, [], rng.below(3) * 2s)
    for _ in 0..rng.below(3) { session.call(:partial, [], 500ms) }

    // While it's up, an utterance that repeats the guess goes on from it.
    has_left = not session.viewer.lines_gone().is_empty()
    repeated = if has_left { 1 + rng.below(guess.size) } else { guess.size }
    added = List.filled_by(rng.below(4), _ => any_word(edit rng, "w{rng.below(3)}"))
    heard = guess[..repeated] + added
    if rng.below(2) == 0 { session.call(:partial, heard, 0s) }
    session.finish(heard)
    expect session.viewer.words_read() == guess + (if has_left { heard } else { added })
    expect session.viewer.has_had_no_correction()
  }
}

test "no leftover word is repeated if some are misheard as they come back" (seed: u64) {
  var rng = random.new(seed), in_doubt = Set<Word>()
  var session = with_breaks(edit rng)
  for n in 0..10 {
    var spoken = List.filled_by(3 + rng.below(14), at => any_word(edit rng, "w{n}-{at}"))
    session.call(:partial, spoken, 1s)
    for _ in 0..rng.below(12) { session.call(:tick, [], 2s) }
    cut = rng.below(spoken.size)
    session.call(:final_result, spoken[..cut], 0s)
    in_doubt.extend(renew_if_abandoned(edit spoken[cut..], session))

    // Any may be misheard but the first and the last, as long as the one before it wasn't.
    var heard: List<Word> = [spoken[cut]], sent = 0
    for at in cut + 1..spoken.size {
      word = spoken[at]
      if at < spoken.size - 1 and heard.last() == spoken[at - 1] and rng.below(3) == 0 {
        heard.push(Word { ..word, text: "{word.text}x" })
        in_doubt.extend([word, heard[heard.size - 1]])
      } else {
        heard.push(word)
      }
    }

    added = List.filled_by(rng.below(4), at => any_word(edit rng, "new{n}-{at}"))
    heard.extend(added)
    while sent < heard.size {
      sent = if sent == 0 { 1 } else { min(sent + 1 + rng.below(2) * rng.below(4), heard.size) }
      session.call(:partial, heard[..sent], rng.below(5) * 150ms)
    }

    session.finish(if rng.below(2) == 0 { heard } else { spoken[cut..] + added })
  }

  said = session.finals.flat_map(utterance => utterance.words)
  expect session.viewer.words_read().filter(word => not in_doubt.has(word))
    == said.filter(word => not in_doubt.has(word))
}
