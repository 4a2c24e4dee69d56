// Runs the package against made-up recognizers that rewrite the last words shown as fewer.

import captions { Captioner, Settings, Word }
import random
import ../support/guesses { any_word, new_word, revise }
import ../support/run { drawn }
import ../support/session { with_breaks }

// Each word that's said has a text of its own, so that the viewer can tell which one is missing or
// doubled. One that repeats another differs from it only in its punctuation.
type Recognizer {
  heard: List<Word> = [],
  said: Int = 0,
  // The texts of its repairs, which may be too late to show.
  repairs: Set<Text> = Set(),
  // The words that this utterance's rewritings have replaced.
  replaced: List<Word> = [],
  // What `heard[..rewritten]` was before the latest rewriting.
  before: List<Word> = [],
  rewritten: Size = 0,
  // Whether that rewriting goes on to another speaker, whose words may then be new speech.
  has_reply: Bool = false,
}

fn Recognizer.repair(edit self, edit rng: random.Rng) -> Word {
  word = new_word(edit rng, edit @said)
  @repairs.add(word.text)
  word
}

// Adds a word, which may repeat a replaced one unless it's the first after a rewriting.
fn Recognizer.speak(edit self, edit rng: random.Rng) {
  var word = new_word(edit rng, edit @said)
  if @heard.size > @rewritten and rng.below(3) == 0 and rng.choice(@replaced) is some(earlier) {
    word.text = earlier.key() + "!".repeat(@said)
  }

  @heard.push(word)
}

// Puts fewer words in the place of some of the last that the viewer has read.
fn Recognizer.rewrite(edit self, edit rng: random.Rng, read_so_far: [Word]) {
  last = read_so_far.last() else return
  end = 1 + (@heard.find(last) else return)
  start = end - 2 - rng.below(if rng.below(4) == 0 { 24 } else { 4 })
  if start < @rewritten or read_so_far.last_items(end - start) != @heard[start..end] { return }

  // If the waiting words repeat these, there's no telling which of them were replaced.
  replaced = copy @heard[start..end]
  if @heard[end..].any(word => replaced.any(other => other.key() == word.key())) { return }

  few = List.filled_by(1 + rng.below(replaced.size - 1), _ => @repair(edit rng))
  @replaced.extend(replaced)
  @before = copy @heard[..end]
  @heard = @heard[..start] + few + @heard[end..]
  @rewritten = start + few.size
  @has_reply = few.map(word => word.speaker) != replaced[..few.size].map(word => word.speaker)
}

// Adds the word that's next among those that the latest rewriting replaced, or else any of them.
fn Recognizer.bring_back(edit self, edit rng: random.Rng) {
  if @before.is_empty() or @has_reply or @heard.size > @rewritten { return }
  start = @before.common_prefix(@heard).size
  at = if @before.find(@heard[@heard.size - 1]) is some(last) {
    last + 1
  } else {
    start + rng.below(@before.size - start)
  }

  word = @before.get(at) else return
  if @before.count(other => other.key() == word.key()) > 1 { return }
  @heard.push(word)
  @rewritten += 1
}

// A guess that it only has for a moment. It stops short, or goes back on the latest rewriting.
fn Recognizer.falter(edit self, edit rng: random.Rng, read_so_far: [Word]) -> List<Word> {
  // Once a replaced word is off the screen, to undo any of the rewriting is an ordinary revision.
  start = @before.common_prefix(@heard).size
  can_undo = start < @before.size and @before[start..].all(word => read_so_far.has(word))
  if can_undo and rng.below(2) == 0 { return @before + @heard[@rewritten..] }

  guess = copy @heard[..max(@heard.size - rng.below(4), if can_undo { start } else { @rewritten })]

  // If it stops at a word that occurs again, the words between may be shown twice (README.md).
  if guess.last() is some(last) and @heard[guess.size..].any(word => word.key() == last.key()) {
    return copy @heard
  }

  // To stop among the few is another rewriting, so the first word added will be the next of them.
  if guess.last() is some(last) and @repairs.has(last.text) { @before = [] }
  guess
}

// This fails on about one seed in 10,000, such as 11633, 12883 and 22681. The owner accepts that as
// a limit (README.md), and wants the test kept as strict.
test "after a rewriting, what's said is shown once and in order" (seed: u64) {
  var rng = random.new(seed), recognizer = Recognizer {}
  var session = with_breaks(edit rng)
  length = 5 + rng.below(100)
  for _ in 0..100 {
    read_so_far = session.viewer.words_read()
    match rng.below(8) {
      0 | 1 => recognizer.rewrite(edit rng, read_so_far)
      2 => for _ in 0..1 + rng.below(2) { recognizer.bring_back(edit rng) }
      3 => session.call(:partial, recognizer.falter(edit rng, read_so_far), 100ms)
      else => for _ in 0..1 + rng.below(3) { recognizer.speak(edit rng) }
    }

    is_last = rng.below(length) == 0
    pause = rng.below(5) * (if rng.below(4) == 0 { 1s } else { 100ms })
    session.call(if is_last { :final_result } else { :partial }, recognizer.heard, pause)
    if is_last {
      recognizer = Recognizer { said: recognizer.said, repairs: recognizer.repairs }
    }

    for _ in 0..rng.below(3) { session.call(:tick, [], 2s) }
  }

  session.finish(recognizer.heard)
  said = session.finals.flat_map(utterance => utterance.words.map(word => word.text))
  shown = session.viewer.words_read().map(word => word.text)
  expect shown.filter(text => said.has(text))
    == said.filter(text => shown.has(text) or not recognizer.repairs.has(text))
}

// Two captioners get the same results, but one has had other guesses first, all on its open line.
test "guesses that were replaced on the open line change nothing that follows" (seed: u64) {
  var rng = random.new(seed)
  for _ in 0..30 {
    settings = Settings { line_width: 24, max_lines: 100, hold_time: 0s }
    var direct = Captioner(settings), hesitant = Captioner(settings)
    for _ in 0..1 + rng.below(3) {
      guess = List.filled_by(1 + rng.below(5), _ => Word {
        text: "early{rng.below(20)}",
        width: 4,
        speaker: "Ana",
      })

      _ = hesitant.add_partial(guess, 0s)
    }

    var heard = List.filled_by(2 + rng.below(10), at => Word {
      ..any_word(edit rng, "w{at}"),
      speaker: "Ana",
    })

    for n in 0..rng.below(5) {
      expect drawn(hesitant.add_partial(heard, 0s)) == drawn(direct.add_partial(heard, 0s))
      if rng.below(2) == 0 { heard.truncate(1 + rng.below(heard.size + 1)) }
      for count in 0..rng.below(4) {
        word = any_word(edit rng, "w{n}-{count}")
        if rng.below(3) == 0 { heard.insert(0, word) } else { revise(edit heard, edit rng, word) }
      }
    }

    expect drawn(hesitant.add_final(heard, 0s)) == drawn(direct.add_final(heard, 0s))
  }
}
