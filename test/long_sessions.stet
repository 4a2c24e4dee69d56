// Times the package on long and awkward input, and checks that nothing is lost at that size.

import captions { Captioner, Delay, Settings, Word }

fn spoken(position: Int) -> Word {
  text = "w{position * 7919 % 1009}"
  Word { text, width: text.size, speaker: "Ana" }
}

fn misheard(position: Int) -> Word { Word { ..spoken(position), text: "oops{position}" } }

// Sends a partial result after each word. Every 20th word is misheard, and put right 30 words later
// or by the final result. Returns the words that are still waiting at the end.
fn speak(
  utterances: Int,
  length: Int,
  pace: Duration,
  correction_time_limit: Delay? = none,
) -> Int {
  var captioner = Captioner(Settings { line_width: 42, correction_time_limit })
  var now = 0s, waiting = 0
  for _ in 0..utterances {
    var heard = List<Word>()
    for position in 0..length {
      heard.push(if position % 20 == 0 { misheard(position) } else { spoken(position) })
      if position >= 30 { heard[position - 30] = spoken(position - 30) }
      now += pace
      _ = captioner.add_partial(heard, now)
    }

    waiting = captioner.add_final(List.filled_by(length, spoken), now).waiting_words
  }

  if captioner.transcript.sum(each => each.words.size) != utterances * length {
    panic("lost words")
  }

  waiting
}

// Sends one partial result, and then a final one that changes every 20th word.
fn rescore(length: Int) -> Int {
  var captioner = Captioner(Settings { line_width: 42 })
  guess = List.filled_by(length, at => if at % 20 == 0 { misheard(at) } else { spoken(at) })
  _ = captioner.add_partial(guess, 0s)
  view = captioner.add_final(List.filled_by(length, spoken), 1s)
  if view.lines.sum(line => line.words.size) + view.waiting_words != length { panic("lost words") }
  view.waiting_words
}

// Rewrites the last three words as one figure after every 12 words, and sends a partial result
// after each change.
fn count_aloud(length: Int) -> Int {
  var captioner = Captioner(Settings { line_width: 42 }), heard = List<Word>(), now = 0s
  for position in 0..length {
    heard.push(spoken(position))
    now += 400ms
    if captioner.add_partial(heard, now).waiting_words == 0 { panic("lost words") }
    if position % 12 == 11 {
      now += 400ms
      _ = captioner.advance(now)
      heard.truncate(heard.size - 3)
      heard.push(Word { ..spoken(position), text: "${position}" })
      _ = captioner.add_partial(heard, now)
    }
  }

  captioner.add_final(heard, now).waiting_words
}

// After every 12 words, one result drops the last 10 and goes on to the other speaker.
fn interrupt(length: Int) -> Int {
  var captioner = Captioner(Settings { line_width: 42 }), heard = List<Word>(), now = 0s
  for position in 0..length {
    if position % 12 == 0 and position > 0 { heard.truncate(heard.size - 10) }
    heard.push(Word {
      ..misheard(position),
      speaker: if position % 24 < 12 { "Ana" } else { "Ben" },
    })

    now += 3s
    if captioner.add_partial(heard, now).waiting_words != 1 { panic("lost words") }
    _ = captioner.advance(now + 2s)
  }

  captioner.add_final(heard, now + 2s).waiting_words
}

// Shows an utterance and abandons it. The next has one of its words, and then all of them with
// every third one misheard. Its final result inserts a word before each of those.
fn carry_over(length: Int) -> Int {
  var captioner = Captioner(Settings { line_width: 42, max_lines: length, hold_time: 0s })
  said = List.filled_by(length, at => Word { ..spoken(at), text: "w{at}" })
  _ = captioner.add_partial(said, 0s)
  _ = captioner.add_final([], 1s)
  _ = captioner.add_partial(said[..1], 1s)
  heard = List.filled_by(length, at => if at % 3 == 1 { misheard(at) } else { said[at] })
  shown = captioner.add_partial(heard, 1s).lines.sum(line => line.words.size)
  if shown != length { panic("repeated words") }

  view = captioner.add_final(heard.chunks(3).list().flat_map(three => [misheard(-1)] + three), 1s)
  if not view.lines[0].has_missing_words { panic("no mark") }
  view.waiting_words
}

// Lets a whole guess scroll by, and then sends a final result that changes every 20th word. Each of
// their corrections has to be shown or given up. Returns the words that were waiting at first.
fn correct_late(length: Int, limit: Duration) -> Int {
  var captioner = Captioner(Settings { line_width: 42, correction_time_limit: limit }), now = 0s
  guess = List.filled_by(length, at => if at % 20 == 0 { misheard(at) } else { spoken(at) })
  _ = captioner.add_partial(guess, now)
  while captioner.advance(now).waiting_words > 0 { now += 100ms }

  var view = captioner.add_final(List.filled_by(length, spoken), now), shown = Set<Int>()
  waiting = view.waiting_words
  while view.waiting_words > 0 {
    now += 100ms
    view = captioner.advance(now)
    shown.extend(view.lines.filter(line => line.is_correction).map(line => line.number))
  }

  if shown.size + view.corrections_given_up != length / 20 { panic("lost corrections") }
  waiting
}

// Sends a partial result after each word, and wipes the screen after every fifth. Before each wipe,
// it changes the last word shown. Every word has to appear once, in one version or the other.
fn wipe_often(utterances: Int, length: Int) -> Int {
  var captioner = Captioner(Settings { line_width: 42 }), sizes = Map<Int, Int>(), now = 0s
  for _ in 0..utterances {
    var heard = List<Word>()
    for position in 0..length {
      heard.push(spoken(position))
      is_break = position % 5 == 4
      if is_break { heard[position - 1] = misheard(position) }
      _ = captioner.add_partial(heard, now)
      if is_break { _ = captioner.wipe(now) }
      now += 1s
      for line in captioner.advance(now).lines { sizes[line.number] = line.words.size }
    }

    _ = captioner.add_final(heard, now)
  }

  if sizes.values().sum() != utterances * length { panic("lost or repeated words") }
  captioner.advance(now).waiting_words
}

// Wipes a box that's tall enough to show a whole guess.
fn wipe_at_once(length: Int) -> Int {
  var captioner = Captioner(Settings { line_width: 42, max_lines: length, hold_time: 0s })
  said = List.filled_by(length, spoken)
  _ = captioner.add_partial(said, 0s)
  if not captioner.wipe(2s).lines.is_empty() { panic("not wiped") }
  view = captioner.add_final(said, 2s)
  if not view.lines.is_empty() { panic("repeated words") }
  view.waiting_words
}

// Every partial result ends in a "?" that stands alone, and the screen is wiped after every fifth.
fn ask_often(utterances: Int, length: Int) -> Int {
  var captioner = Captioner(Settings { line_width: 42 }), sizes = Map<Int, Int>(), now = 0s
  question = Word { text: "?", width: 1, speaker: "Ana" }
  for _ in 0..utterances {
    var heard: List<Word> = [question]
    for position in 0..length {
      heard.insert(position, spoken(position))
      _ = captioner.add_partial(heard, now)
      if position % 5 == 4 { _ = captioner.wipe(now) }
      now += 1s
      for line in captioner.advance(now).lines {
        sizes[line.number] = line.words.count(shown => shown.word != question)
      }
    }

    _ = captioner.add_final(heard, now)
  }

  if sizes.values().sum() != utterances * length { panic("lost or repeated words") }
  captioner.advance(now).waiting_words
}

fn timed<E>(name: Str, run: fn() -> Int fails E) fails E {
  start = Clock.monotonic()
  waiting = run()
  Console.print("{name}: {(Clock.monotonic() - start).ms()} ms, {waiting} words waiting")
}

fn main() {
  timed("a day of 20-word utterances (216,000 partials)", () => speak(10_800, 20, 400ms))
  timed("20 minutes with no final result (3,000 partials)", () => speak(1, 3000, 400ms))
  timed("the same, too fast to read", () => speak(1, 3000, 50ms))
  timed("3,000 words, with 250 numbers rewritten", () => count_aloud(3000))
  timed("3,000 words, with 250 replies", () => interrupt(3000))
  timed("3,000 leftover words, a third of them misheard", () => carry_over(3000))
  timed("an hour's 9,000 words, revised all at once", () => rescore(9000))
  timed("the day, with corrections on", () => speak(10_800, 20, 400ms, 10s))
  timed("the same, too fast to read", () => speak(10_800, 20, 100ms, 1000h))
  timed("9,000 words that have left, with 450 corrections", () => correct_late(9000, 1h))
  timed("the same, with most given up", () => correct_late(9000, 10s))
  timed("216,000 partials, with 43,200 wipes", () => wipe_often(10_800, 20))
  timed("3,000 words with no final result, and 600 wipes", () => wipe_often(1, 3000))
  timed("9,000 words, wiped all at once", () => wipe_at_once(9000))
  timed("216,000 partials that end in a question mark", () => ask_often(10_800, 20))
  timed("3,000 words with no final result, all before one", () => ask_often(1, 3000))
}
