// Runs the package against made-up recognizers, with a viewer watching every frame.

import captions { View, Word }
import random
import ./session { Call, Session, any_call, any_session, any_word, plain, revise, with_breaks }

const few_words: List<Text> = ["the", "The", "the,", "a", "no", "No!", "", "?"]

test "the rules hold however wildly the recognizer revises" (seed: u64) {
  var rng = random.new(seed), heard = List<Word>()
  var session = with_breaks(edit rng)
  for _ in 0..80 {
    word = any_word(edit rng, few_words[rng.below(few_words.size)])
    at = rng.below(heard.size + 1)
    match rng.below(10) {
      0 => heard.truncate(at)
      1 => rng.shuffle(edit heard)
      2 => heard.insert(at, word)
      3 => if at < heard.size { heard[at] = word }
      4 => for edit earlier in heard[at..] { earlier.speaker = word.speaker }
      else => heard.push(word)
    }

    call = any_call(edit rng)
    session.call(call, heard, rng.below(5) * 150ms)
    if call is :final_result { heard.clear() }
  }

  session.finish(heard)
}

test "every word is shown once and in order if the recognizer only adds to its guess" (seed: u64) {
  var rng = random.new(seed), heard = List<Word>()
  var session = with_breaks(edit rng)
  for _ in 0..80 {
    for _ in 0..rng.below(4) {
      heard.push(any_word(edit rng, few_words[rng.below(few_words.size)]))
    }

    call = any_call(edit rng)
    session.call(call, heard, rng.below(5) * 150ms)
    if call is :final_result { heard.clear() }
  }

  session.finish(heard)
  expect session.viewer.words_read() == session.finals.flat_map(utterance => utterance.words)
  expect session.viewer.has_had_no_correction()
}

// Returns where a result's words can only be new speech. That's after the last one that the viewer
// has read, and after as many more as could be repairs of what was read since. `passed_over`
// collects the words that a later one was shown without.
fn new_speech_start(heard: [Text], read_so_far: [Text], edit passed_over: Set<Text>) -> Int {
  start = 1 + (heard.find_last_where(word => read_so_far.has(word)) else -1)
  gone = read_so_far.size - 1 - (read_so_far.find_last_where(word => heard.has(word)) else -1)
  passed_over.extend(heard[..start].filter(word => not read_so_far.has(word)))

  // More than 16 words back, a repair may also be of a word that was passed over.
  min(start + gone + (if gone > 16 { passed_over.size } else { 0 }), heard.size)
}

test "new speech is shown once and in order, however the words before it are revised" (seed: u64) {
  var rng = random.new(seed), heard = List<Word>(), owed = Set<Text>(), passed_over = Set<Text>()
  length = 5 + rng.below(100)
  var session = with_breaks(edit rng)
  for n in 0..100 {
    utterance = "u{session.finals.size}w"
    for change in 0..rng.below(4) {
      word = any_word(edit rng, "{utterance}{n}-{change}")
      revise(edit heard, edit rng, word)
    }

    read_so_far = session.viewer.words_read().map(plain).filter(text => text.starts_with(utterance))
    texts = heard.map(plain)
    owed.extend(texts[new_speech_start(texts, read_so_far, edit passed_over)..])
    is_last = rng.below(length) == 0
    session.call(if is_last { :final_result } else { :partial }, heard, rng.below(5) * 150ms)
    if is_last { (heard, passed_over) = ([], Set()) }
  }

  session.finish(heard)
  said = session.finals.flat_map(utterance => utterance.words.map(plain))
  shown = session.viewer.words_read().map(plain)
  expect shown.filter(word => said.has(word))
    == said.filter(word => owed.has(word) or shown.has(word))
}

// `homes` has the frozen line that each word has been seen on.
fn check_homes(edit homes: Map<Text, Int>, view: View) {
  for line in view.lines.filter(each => not each.is_correction) {
    for shown in line.words {
      expect (homes.get(shown.word.text) else line.number) == line.number
      if line.is_frozen { homes[shown.word.text] = line.number }
    }
  }
}

// No two words have the same text here, so the viewer can tell if one turns up somewhere else.
test "a word on a frozen line is never seen on another line" (seed: u64) {
  var rng = random.new(seed), heard = List<Word>(), homes = Map<Text, Int>()
  is_one_utterance = rng.below(2) == 0
  var session = with_breaks(edit rng)
  for n in 0..120 {
    word = any_word(edit rng, "w{n}")
    at = rng.below(heard.size + 1)
    match rng.below(8) {
      0 => heard.insert(at, word)
      1 => if at < heard.size { heard[at] = word }
      2 => if at < heard.size { _ = heard.remove(at) }
      3 => for edit earlier in heard[at..] { earlier.speaker = word.speaker }
      else => heard.push(word)
    }

    call = if is_one_utterance and n < 119 { :partial } else { any_call(edit rng) }
    check_homes(edit homes, session.call(call, heard, rng.below(5) * 150ms))
    if call is :final_result { heard.clear() }
  }
}

test "a frozen word isn't seen again when the recognizer reorders its words" (seed: u64) {
  var rng = random.new(seed), heard = List<Word>(), homes = Map<Text, Int>(), reordered = 0
  var session = with_breaks(edit rng)

  // Only the last 16 words that scrolled off are remembered as they were shown. So an utterance
  // either stays that short, or has each of its words reordered once and within a phrase.
  is_short = rng.below(2) == 0
  for n in 0..120 {
    call = if is_short and heard.size >= 14 { Call.final_result } else { any_call(edit rng) }
    if call is not :tick {
      if rng.below(4) == 0 {
        start = max(if is_short { 0 } else { reordered }, heard.size - rng.below(17))
        reordered = min(start + rng.below(if is_short { 17 } else { 8 }), heard.size)
        rng.shuffle(edit heard[start..reordered])
      }

      for count in 0..rng.below(3) { heard.push(any_word(edit rng, "w{n}-{count}")) }
    }

    check_homes(edit homes, session.call(call, heard, rng.below(5) * 150ms))
    if call is :final_result { (heard, reordered) = ([], 0) }
  }
}

// These words are about to start an utterance. If they're those of an abandoned guess whose start
// has left, they're new speech. They then get texts of their own, and the old ones are returned.
fn renew_if_abandoned(edit heard: [Word], session: Session) -> List<Word> {
  gone = session.viewer.lines_gone()
  has_left = gone.any(line => line.words.any(shown => shown.word == heard.first()))
  if not has_left or not session.finals[session.finals.size - 1].words.is_empty() { return [] }

  abandoned = copy heard
  for edit word in heard { word.text += "!" }
  abandoned
}

test "no word is repeated or lost if a final result leaves some for the next utterance" (
  seed: u64,
) {
  var rng = random.new(seed), heard = List<Word>(), abandoned = List<Word>()
  var session = with_breaks(edit rng)
  for n in 0..60 {
    heard.push(any_word(edit rng, "w{n}"))
    if rng.below(5) == 0 {
      rest = heard.split_off(rng.below(heard.size + 1))
      session.call(:final_result, heard, 0s)
      heard = rest
      abandoned.extend(renew_if_abandoned(edit heard, session))
    }

    session.call(:partial, heard, rng.below(5) * 150ms)
  }

  session.finish(heard)
  expect session.viewer.words_read().filter(word => not abandoned.has(word))
    == session.finals.flat_map(utterance => utterance.words)
  expect session.viewer.has_had_no_correction()
}

test "no word is repeated or lost if the next utterance only starts like the leftover words" (
  seed: u64,
) {
  var rng = random.new(seed), heard = List<Word>(), first_cut = 0
  var session = with_breaks(edit rng)
  for n in 0..60 {
    for count in 0..1 + rng.below(4) { heard.push(any_word(edit rng, "w{n}-{count}")) }
    session.call(:partial, heard, rng.below(5) * 150ms)
    for _ in 0..rng.below(3) { session.call(:tick, [], 2s) }
    if rng.below(3) > 0 { continue }

    rest = heard.split_off(first_cut + rng.below(heard.size - first_cut + 1))
    session.call(:final_result, heard, 0s)

    // Any number of them come back, in any number of results, and then the speaker goes elsewhere.
    heard = copy rest[..rng.below(rest.size + 1)]
    var sent = 0
    loop {
      if sent == 0 { _ = renew_if_abandoned(edit heard, session) }
      if rng.below(2) > 0 { break }
      sent += rng.below(heard.size - sent + 1)
      session.call(:partial, heard[..sent], rng.below(2) * 100ms)
    }

    // Those that didn't come back mustn't be left over again. The utterance after that wouldn't
    // start with the first leftover word, and so would be shown afresh (NOTES.md).
    first_cut = if heard.is_empty() { 0 } else { heard.size + 1 }
  }

  session.finish(heard)
  said = session.finals.flat_map(utterance => utterance.words)
  expect session.viewer.words_read().filter(word => said.has(word)) == said
}

// The recognizer goes through a known text of few words. After each final result it starts again
// from the next word, and catches up at any pace.
test "carried-over words stay where they are, however they come back and are said again" (
  seed: u64,
) {
  var rng = random.new(seed), homes = Map<Text, Int>(), start = 0, end = 0, furthest = 0
  var session = with_breaks(edit rng)
  vocabulary = 2 + rng.below(8)

  // Each word has a text of its own. One that repeats another differs only in its punctuation.
  said = List.filled_by(80, n => any_word(edit rng, "w{rng.below(vocabulary)}" + "!".repeat(n)))
  while start < said.size {
    end = min(end + 1 + rng.below(2) * rng.below(6), said.size)
    pause = rng.below(3) * (if end > furthest > 0 { 500ms } else { 50ms })
    check_homes(edit homes, session.call(:partial, said[start..end], pause))
    furthest = max(furthest, end)
    if rng.below(4) > 0 { continue }

    end = start + 1 + rng.below(end - start)
    view = session.call(:final_result, said[start..end], pause)
    check_homes(edit homes, view)
    for shown in view.lines.flat_map(line => line.words) {
      expect (shown.status is :confirmed) == said[..end].has(shown.word)
    }

    start = end
  }

  session.finish([])
  expect session.viewer.words_read() == said
  expect session.viewer.has_had_no_correction()
}

test "an utterance is shown in full once the start of an abandoned guess has left" (seed: u64) {
  var rng = random.new(seed)
  for _ in 0..20 {
    var session = with_breaks(edit rng)
    guess = List.filled_by(1 + rng.below(8), _ => any_word(edit rng, "w{rng.below(3)}"))
    session.call(:partial, guess, 0s)
    session.catch_up(1s)
    session.call(:final_result, [], rng.below(3) * 2s)
    for _ in 0..rng.below(3) { session.call(:partial, [], 500ms) }

    // While it's up, an utterance that repeats the guess goes on from it.
    has_left = not session.viewer.lines_gone().is_empty()
    repeated = if has_left { 1 + rng.below(guess.size) } else { guess.size }
    added = List.filled_by(rng.below(4), _ => any_word(edit rng, "w{rng.below(3)}"))
    heard = guess[..repeated] + added
    if rng.below(2) == 0 { session.call(:partial, heard, 0s) }
    session.finish(heard)
    expect session.viewer.words_read() == guess + (if has_left { heard } else { added })
    expect session.viewer.has_had_no_correction()
  }
}

test "no leftover word is repeated if some are misheard as they come back" (seed: u64) {
  var rng = random.new(seed), in_doubt = Set<Word>()
  var session = with_breaks(edit rng)
  for n in 0..10 {
    var spoken = List.filled_by(3 + rng.below(14), at => any_word(edit rng, "w{n}-{at}"))
    session.call(:partial, spoken, 1s)
    for _ in 0..rng.below(12) { session.call(:tick, [], 2s) }
    cut = rng.below(spoken.size)
    session.call(:final_result, spoken[..cut], 0s)
    in_doubt.extend(renew_if_abandoned(edit spoken[cut..], session))

    // Any may be misheard but the first and the last, as long as the one before it wasn't.
    var heard: List<Word> = [spoken[cut]], sent = 0
    for at in cut + 1..spoken.size {
      word = spoken[at]
      if at < spoken.size - 1 and heard.last() == spoken[at - 1] and rng.below(3) == 0 {
        heard.push(Word { ..word, text: "{word.text}x" })
        in_doubt.extend([word, heard[heard.size - 1]])
      } else {
        heard.push(word)
      }
    }

    added = List.filled_by(rng.below(4), at => any_word(edit rng, "new{n}-{at}"))
    heard.extend(added)
    while sent < heard.size {
      sent = if sent == 0 { 1 } else { min(sent + 1 + rng.below(2) * rng.below(4), heard.size) }
      session.call(:partial, heard[..sent], rng.below(5) * 150ms)
    }

    session.finish(if rng.below(2) == 0 { heard } else { spoken[cut..] + added })
  }

  said = session.finals.flat_map(utterance => utterance.words)
  expect session.viewer.words_read().filter(word => not in_doubt.has(word))
    == said.filter(word => not in_doubt.has(word))
}

// A word that's moving along the open line is showing there and waiting too.
test "a wipe neither loses nor repeats a word while the recognizer reorders them" (seed: u64) {
  var rng = random.new(seed), in_doubt = Set<Text>()
  var session = any_session(edit rng)
  for utterance in 0..10 {
    var heard = List<Word>()
    for n in 0..1 + rng.below(3) {
      for count in 0..1 + rng.below(4) {
        heard.push(Word { ..any_word(edit rng, "{utterance}-{n}-{count}"), speaker: "Ana" })
      }

      session.call(:partial, heard, 0s)
      session.catch_up()

      // One of the last words moves to the end, and the speaker may go on.
      heard.push(heard.remove(max(heard.size - 1 - rng.below(4), 0)))
      if rng.below(2) == 0 {
        heard.push(Word { ..any_word(edit rng, "{utterance}-{n}"), speaker: "Ana" })
      }

      for _ in 0..1 + rng.below(2) {
        // A new word that isn't waiting may have been taken for a moved one's repair
        // (README.md).
        if session.call(:partial, heard, rng.below(3) * 100ms).waiting_words == 0 {
          in_doubt.add("{utterance}-{n}")
        }
      }

      session.call(:wipe, [], rng.below(3) * 100ms)
    }

    session.finish(heard)
  }

  said = session.finals.flat_map(utterance => utterance.words.map(plain))
  shown = session.viewer.words_read().map(plain)
  expect shown.sorted() == said.filter(text => shown.has(text) or not in_doubt.has(text)).sorted()
}
