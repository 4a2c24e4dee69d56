// Checks the marks for missing words against the final results of recognizers that revise.

import captions { Captioner, Settings, ShownWord, View, Word }
import random
import ../support/guesses { any_word, plain, revise }
import ../support/session { any_session }
import ../support/viewer { Viewer }

// A word of an utterance as the viewer last saw it, and the number of its line.
type Seen { text: Text, line: Int }

// Where the final result has words that weren't seen, before one that was. The screen may have
// outdated words there instead. The lines run from the first of those to the word after them.
type Gap { unseen: Int, outdated: Int, first_line: Int, last_line: Int }

fn gaps(said: [Text], seen: [Seen]) -> List<Gap> {
  var found = List<Gap>(), said_done = 0, seen_done = 0
  for at, each in seen {
    place = said.find(each.text) else continue
    if place > said_done {
      found.push(Gap {
        unseen: place - said_done,
        outdated: at - seen_done,
        first_line: seen[seen_done].line,
        last_line: each.line,
      })
    }

    (said_done, seen_done) = (place + 1, at + 1)
  }

  found
}

fn seen_by(viewer: Viewer, utterance: Str) -> List<Seen> {
  var seen = List<Seen>()
  for number, line in viewer.lines {
    if line.is_correction { continue }
    seen.extend(line.words.map(shown => Seen { text: plain(shown.word), line: number }))
  }

  seen.filter(each => each.text.starts_with(utterance))
}

fn marked_lines(view: View) -> List<Int> {
  view.lines.filter(line => line.has_missing_words).map(line => line.number)
}

// No two words have the same text here, so it's clear which ones the viewer never saw.
test "a final result marks the showing lines that it has more words for, and no others" (
  seed: u64,
) {
  var rng = random.new(seed)
  var session = any_session(edit rng)
  for utterance in 0..12 {
    var heard = List<Word>()
    for n in 0..rng.below(20) {
      word = any_word(edit rng, "u{utterance}-w{n}")
      revise(edit heard, edit rng, word)
      session.call(:partial, heard, rng.below(5) * 150ms)
    }

    for n in 0..rng.below(4) {
      word = any_word(edit rng, "u{utterance}-late{n}")
      heard.insert(rng.below(heard.size + 1), word)
    }

    before = session.call(:tick, [], 0s)
    view = session.call(:final_result, heard, 0s)
    session.catch_up()

    marked = marked_lines(view)
    found = gaps(heard.map(plain), seen_by(session.viewer, "u{utterance}-"))

    // A repair may have pushed the word after a gap off the last line.
    bottom = before.lines.last()?.number else continue
    top = view.lines.first()?.number else continue
    for gap in found {
      first = min(gap.first_line, bottom)
      if gap.unseen > gap.outdated and first >= top {
        expect marked.any(line => first <= line <= gap.last_line)
      }
    }

    for line in marked {
      expect marked_lines(before).has(line)
        or found.any(gap => min(gap.first_line, bottom) <= line <= gap.last_line)
    }
  }
}

test "a final result that only replaces or only reorders words marks no line" (seed: u64) {
  var rng = random.new(seed)
  var session = any_session(edit rng)
  for utterance in 0..12 {
    var heard = List.filled_by(rng.below(15), n => any_word(edit rng, "u{utterance}w{n}"))
    session.call(:partial, heard, 0s)
    session.catch_up()

    last = copy heard.last()
    if rng.below(2) == 0 {
      start = rng.below(heard.size + 1)
      rng.shuffle(edit heard[start..])
    } else {
      for edit word in heard {
        if rng.below(3) == 0 { word = any_word(edit rng, "{word.text}x") }
      }
    }

    earlier = marked_lines(session.call(:tick, [], 0s))
    marked = marked_lines(session.call(:final_result, heard, 0s))

    // If the last word has moved earlier and is left outdated, it may be being carried over.
    may_be_carried = last is some(word)
      and heard[..heard.size - 1].has(word)
      and session.viewer.shown_words().last() == ShownWord { word, status: :outdated }
    expect marked.all(line => earlier.has(line)) or may_be_carried
  }
}

// The box is so tall that no line leaves, and the recognizer repeats and reorders its few words.
// No time passes, so wiped lines stay up too.
test "captions with no mark and no outdated word read just as the final result does" (seed: u64) {
  var rng = random.new(seed)
  for _ in 0..20 {
    settings = Settings { line_width: rng.below(24), max_lines: 100, hold_time: 0s }
    var captioner = Captioner(settings), heard = List<Word>()
    has_wipes = rng.below(2) == 0
    for _ in 0..rng.below(20) {
      _ = captioner.add_partial(heard, 0s)
      if has_wipes and rng.below(6) == 0 { _ = captioner.wipe(0s) }
      word = any_word(edit rng, "w{rng.below(4)}")
      if rng.below(12) == 0 { rng.shuffle(edit heard) } else { revise(edit heard, edit rng, word) }
    }

    view = captioner.add_final(heard, 0s)
    shown = view.lines.flat_map(line => line.words)
    if marked_lines(view).is_empty() and shown.all(each => each.status is :confirmed) {
      expect shown.map(each => plain(each.word)) == heard.map(plain)
    }
  }
}

// The same, but one guess is settled as several final results, and each may put in or move words.
test "captions with no sign read as the final results do, even when words are carried over" (
  seed: u64,
) {
  var rng = random.new(seed)
  for _ in 0..100 {
    var captioner = Captioner(Settings { line_width: rng.below(24), max_lines: 100, hold_time: 0s })
    vocabulary = 3 + rng.below(12)
    var guess =
      List.filled_by(2 + rng.below(12), _ => any_word(edit rng, "w{rng.below(vocabulary)}"))
    _ = captioner.add_partial(guess, 0s)
    if rng.below(4) == 0 { _ = captioner.wipe(0s) }

    var said = List<Word>()
    while not guess.is_empty() {
      rest = guess.split_off(1 + rng.below(guess.size))
      match rng.below(4) {
        0 => guess.insert(rng.below(guess.size), any_word(edit rng, "w{rng.below(vocabulary)}"))
        1 => rng.shuffle(edit guess)
        else => {}
      }

      _ = captioner.add_final(guess, 0s)
      said.extend(guess)
      guess = rest
    }

    view = captioner.advance(0s)
    shown = view.lines.flat_map(line => line.words)
    if marked_lines(view).is_empty() and shown.all(each => each.status is :confirmed) {
      expect shown.map(each => plain(each.word)) == said.map(plain)
    }
  }
}
