// Compares the corrections that are sent with a plain model, for recognizers that revise.
//
// No two words have the same text here, and they keep their order. So the model aligns nothing: a
// word that the viewer read is right if the final result has it.

import captions { Settings, View, Word }
import random
import ../support/guesses { any_word, plain, revise }
import ../support/session { Call, Session, any_settings, is_minor }
import ../support/viewer { Viewer }

// A call, and how much had been said and shown by the end of it.
type Frame { now: Duration, view: View, is_final: Bool, finals: Size, lines: Size, speech: Size }

// A correction, and what became of it.
type Expected {
  utterance: Size,
  words: List<Word>,
  sent_at: Duration,
  // The numbers of its lines. It has none if it was given up.
  lines: List<Int> = [],
}

fn record(edit session: Session, call: Call, heard: [Word], pause: Duration) -> Frame {
  view = session.call(call, heard, pause)
  Frame {
    now: session.now,
    view,
    is_final: call is :final_result,
    finals: session.finals.size,
    lines: session.viewer.lines.size,
    speech: session.viewer.words_read().size,
  }
}

fn utterance_of(word: Word) -> Int { plain(word).cut('u').0.to_int() else panic("it has one") }

// The corrections that a viewer who has read `seen` needs, by the rules in README.md.
fn corrections(seen: [Word], heard: [Word], settings: Settings) -> List<List<Word>> {
  var is_sent = List.filled(heard.size, false), start = 0, wrong = List<Word>()
  for at in 0..=seen.size {
    end = if at == seen.size { some(heard.size) } else { heard.map(plain).find(plain(seen[at])) }
    if end is none { wrong.push(seen[at]) }
    found = end else continue

    right = heard[start..found]
    if start < heard.size and not (wrong + right).all(word => is_minor(word, settings)) {
      for place in start..found { is_sent[place] = true }
      sides = [start - 1, found].filter(place => 0 <= place < heard.size)
      for side in sides {
        speakers = if right.is_empty() {
          wrong.map(word => label_of(word, sides.map(place => heard[place]), seen))
        } else {
          [heard[side.clamp(start, found - 1)].speaker].map(speaker => speaker)
        }

        if speakers.has(heard[side].speaker) { is_sent[side] = true }
      }
    }

    (start, wrong) = (found + 1, [])
  }

  var runs = List<List<Word>>()
  for at, word in heard {
    if not is_sent[at] { continue }
    if at == 0 or not is_sent[at - 1] { runs.push([]) }
    runs[runs.size - 1].push(word)
  }

  runs
}

// Whose a dropped word is (NOTES.md).
fn label_of(dropped: Word, neighbors: [Word], seen: [Word]) -> Text {
  if neighbors.any(word => word.speaker == dropped.speaker) { return dropped.speaker }
  alike = seen.filter(word => word.speaker == dropped.speaker).map(plain)
  neighbors.first_where(word => alike.has(plain(word)))?.speaker else dropped.speaker
}

fn wrapped(words: [Word], settings: Settings) -> List<List<Word>> {
  var lines = List<List<Word>>(), width = 0
  for at, word in words {
    width += settings.space_width + word.width
    if at == 0 or width > settings.line_width or word.speaker != words[at - 1].speaker {
      lines.push([])
      width = word.width
    }

    lines[lines.size - 1].push(word)
  }

  lines
}

// Finds each correction's lines. They're all there or none is, and there are no others.
fn locate(edit expected: List<Expected>, viewer: Viewer, limit: Duration) {
  var next = 0
  for edit each in expected {
    while next < viewer.lines.size and not viewer.lines[next].is_correction { next += 1 }
    if viewer.lines.get(next)?.words.first()?.word != each.words[0] { continue }
    expect viewer.lines[next].since - each.sent_at <= limit

    // It comes after all of its own utterance's speech.
    later = viewer.lines[next..].filter(line => not line.is_correction).flat_map(line => line.words)
    expect later.all(shown => utterance_of(shown.word) > each.utterance)
    earlier = viewer.lines[..next].flat_map(line => line.words)
    expect earlier.all(shown => utterance_of(shown.word) <= each.utterance)

    for words in wrapped(each.words, viewer.settings) {
      line = viewer.lines[next]
      expect line.is_correction and line.words.map(shown => shown.word) == words
      each.lines.push(next)
      next += 1
    }
  }

  expect viewer.lines[next..].all(line => not line.is_correction)
}

fn check_counts(frame: Frame, expected: [Expected], viewer: Viewer, limit: Duration) {
  speech = viewer.words_read().map(utterance_of)
  var given_up = 0, waiting = 0
  for each in expected.filter(each => each.utterance < frame.finals) {
    shown = each.lines.filter(number => number < frame.lines)
    if shown.is_empty() and frame.now - each.sent_at > limit {
      given_up += 1
      continue
    }

    // If it's next, it only waits for room.
    left = each.words.size - shown.sum(number => viewer.lines[number].words.size)
    is_next = waiting == 0 and frame.speech >= speech.count(one => one <= each.utterance)
    if left > 0 and is_next {
      expect frame.view.lag == frame.now - each.sent_at
      expect viewer.settings.max_lines == frame.view.lines.count(line => line.is_frozen)
    }

    waiting += left
  }

  expect frame.view.corrections_given_up == given_up
  if frame.is_final {
    unshown = speech.count(utterance => utterance < frame.finals) - frame.speech
    expect frame.view.waiting_words == waiting + unshown
  }
}

test "just the corrections that are needed are sent, in their turn or else given up" (seed: u64) {
  var rng = random.new(seed), frames = List<Frame>()
  limit = rng.below(12) * 1s
  minor_words = List.filled_by(rng.below(2) * 60, _ => "{rng.below(6)}U{rng.below(20)},")
  settings = Settings { ..any_settings(edit rng), correction_time_limit: limit, minor_words }
  var session = Session(settings)
  has_wipes = rng.below(2) == 0
  for utterance in 0..6 {
    var heard = List<Word>()
    count = rng.below(60)
    for n in 0..count {
      word = any_word(edit rng, "{utterance}u{n}")
      revise(edit heard, edit rng, word)
      if n < count - 4 or rng.below(3) == 0 {
        frames.push(record(edit session, :partial, heard, rng.below(5) * 250ms))
      }

      if has_wipes and rng.below(8) == 0 { frames.push(record(edit session, :wipe, [], 100ms)) }
    }

    frames.push(record(edit session, :final_result, heard, 0s))
    for _ in 0..rng.below(8) {
      call = if has_wipes and rng.below(4) == 0 { Call.wipe } else { Call.tick }
      frames.push(record(edit session, call, [], 500ms))
    }
  }

  while frames[frames.size - 1].view.waiting_words > 0 {
    frames.push(record(edit session, :tick, [], 1s))
  }

  var expected = List<Expected>()
  for utterance, result in session.finals {
    seen = session.viewer.words_read().filter(word => utterance_of(word) == utterance)
    for words in corrections(seen, result.words, settings) {
      expected.push(Expected { utterance, words, sent_at: result.received_at })
    }
  }

  locate(edit expected, session.viewer, limit)
  for frame in frames { check_counts(frame, expected, session.viewer, limit) }
}

// This recognizer repeats, reorders and carries over its few words, so there's no model. But each
// word of a final result has punctuation of its own, which tells whether a correction had it.
test "every word of a final result is shown in a correction, or else in its turn" (seed: u64) {
  var rng = random.new(seed), heard = List<Word>(), said = List<Word>()
  settings = Settings { ..any_settings(edit rng), correction_time_limit: 10_000h }
  var session = Session(settings)
  if rng.below(2) == 0 { session.breaks = random.new(seed) }
  (vocabulary, length) = (2 + rng.below(30), 3 + rng.below(60))
  for _ in 0..150 {
    word = any_word(edit rng, "w{rng.below(vocabulary)}")
    revise(edit heard, edit rng, word)
    if rng.below(12) == 0 {
      start = max(heard.size - rng.below(6), 0)
      rng.shuffle(edit heard[start..])
    }

    if rng.below(length) == 0 {
      rest = heard.split_off(if rng.below(2) == 0 { heard.size } else { rng.below(heard.size + 1) })
      for edit each in heard {
        each.text += "!".repeat(said.size + 1)
        said.push(each)
      }

      session.call(:final_result, heard, 0s)
      heard = rest
    } else if rng.below(4) > 0 {
      session.call(:partial, heard, rng.below(5) * 400ms)
    }
  }

  session.finish([])
  expect session.viewer.given_up == 0
  corrected = session.viewer.lines.filter(line => line.is_correction).flat_map(line => line.words)
  expect Set.of(corrected).size == corrected.size

  speech = session.viewer.words_read().map(word => word.key())
  var passed = 0
  for word in said {
    if corrected.any(shown => shown.word == word) { continue }
    found = speech[passed..].find(word.key())
    expect found is not none
    passed += 1 + (found else 0)
  }
}
