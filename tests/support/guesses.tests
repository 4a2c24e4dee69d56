// The words and revisions that the made-up recognizers are built from.

import captions { Word }
import random

pub fn any_word(edit rng: random.Rng, text: Str) -> Word {
  Word { text, width: rng.below(8), speaker: if rng.below(8) == 0 { "Ben" } else { "Ana" } }
}

// A word with a text of its own. `said` counts those that have been made.
pub fn new_word(edit rng: random.Rng, edit said: Int) -> Word {
  said += 1
  any_word(edit rng, "w{said}")
}

// Changes a guess in one way or another, but keeps the order of the words that stay.
pub fn revise(edit heard: List<Word>, edit rng: random.Rng, word: Word) {
  at = rng.below(heard.size + 1)
  if at == heard.size { return heard.push(word) }
  match rng.below(12) {
    0 => heard.insert(at, word)
    1 | 2 => heard[at] = word
    3 => _ = heard.remove(at)
    4 => heard.truncate(max(at, heard.size - 3))
    5 => for edit earlier in heard[at..] { earlier.speaker = word.speaker }
    6 => heard[at] = Word { ..word, text: "{heard[at].text.upper_ascii()}," }
    else => heard.push(word)
  }
}

// A generated word's text without the style that `revise` gives it.
pub fn plain(word: Word) -> Text { word.text.trim_chars(",").lower_ascii() }
