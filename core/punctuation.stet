// Punctuation that stands alone, as the "?" of "Tu viens ?" does, takes no part in aligning words.
// Otherwise new speech before it would be an insertion, and a word in its place a repair.
//
// It's still shown, so there are two ways to count. An index into a list of Words, keys or slots
// counts the punctuation too, and a `WordCount` leaves it out. This module takes the punctuation
// out, puts it back, and converts between the counts.

import ./align { Step, align }
import ./words { Word, is_only_punctuation }

// A number of real words, or the position that comes after that many.
pub type WordCount = Size

pub fn first_word(words: [Word]) -> read Word? {
  words.first_where(word => not word.is_punctuation())
}

pub fn has_word(words: [Word]) -> Bool { first_word(words) is not none }

// The keys of some Words, in both counts.
pub type Keys {
  pub readonly all: List<Text>,
  // Most results have no punctuation that stands alone, and those aren't copied.
  fewer: List<Text>?,
}

pub fn Keys.new(take all: List<Text>) -> Keys {
  has_punctuation = all.any(key => is_only_punctuation(key))
  fewer = if has_punctuation { some(all.filter(key => not is_only_punctuation(key))) } else { none }
  Keys { all, fewer }
}

pub fn Keys.of(words: [Word]) -> Keys { Keys(words.map(word => word.key())) }

// The keys of the real words.
pub fn Keys.words(self) -> [Text] {
  if @fewer is some(words) { words } else { @all }
}

pub fn Keys.into_words(take self) -> List<Text> {
  Keys { all, fewer } = take self
  fewer else all
}

pub fn Keys.words_before(self, index: Size) -> WordCount {
  if @fewer is none { index } else { @all[..index].count(key => not is_only_punctuation(key)) }
}

pub fn Keys.places(self) -> WordPlaces { WordPlaces.of(@all, key => not is_only_punctuation(key)) }

// Where the real words are in a list that has other things too.
pub type WordPlaces { indexes: List<Size> }

pub fn WordPlaces.of<T>(items: [T], is_word: fn(T) -> Bool) -> WordPlaces {
  var indexes = List<Size>()
  indexes.reserve(items.size)
  for index, item in items {
    if is_word(item) { indexes.push(index) }
  }

  WordPlaces { indexes }
}

pub fn WordPlaces.words_before(self, index: Size) -> WordCount {
  @indexes.partition_point(each => each < index)
}

// The index of the word at this position, if there are that many.
pub fn WordPlaces.index_of(self, word: WordCount) -> Size? { @indexes.get(word) }

// The index just after the last of this many words.
pub fn WordPlaces.end_of(self, count: WordCount) -> Size {
  if count == 0 { 0 } else { @indexes[count - 1] + 1 }
}

// Like `align`, but it pairs no word with punctuation, and gives up none to keep some.
pub fn align_words(before: Keys, after: Keys) -> List<Step> {
  with_punctuation(align(before.words(), after.words()), before, after)
}

// Adds the steps for the punctuation to those that align the words. It goes with the word before
// it, as if there were no space, so the words that are added after that one come after it too.
pub fn with_punctuation(take word_steps: List<Step>, before: Keys, after: Keys) -> List<Step> {
  proved require word_steps.count(step => step is not :inserted) == before.words().size
  proved require if before.words().is_prefix_of(after.words()) {
    every step in word_steps { step is :kept }
  }

  claim result.count(step => step is not :inserted) == before.all.size
  claim if before.all.is_prefix_of(after.all) {
    every step in result { step is :kept }
  }

  if before.fewer is none and after.fewer is none { return word_steps }
  if after.all.strip_prefix(before.all) is not none {
    return List.filled(before.all.size, Step.kept)
  }

  var steps = List<Step>(), i = 0, j = 0
  for word_step in word_steps {
    invariant steps.count(step => step is not :inserted) == i

    (shown, heard) = (leading_punctuation(before.all[i..]), leading_punctuation(after.all[j..]))
    if shown.size + heard.size > 0 {
      paired = align(shown, heard)
      steps.extend(paired)
      steps.grow_by(heard.size - paired.count(step => step is not :removed), :inserted)
    }

    steps.push(word_step)
    i += shown.size + (if word_step is :inserted { 0 } else { 1 })
    j += heard.size + (if word_step is :removed { 0 } else { 1 })
  }

  steps + align(before.all[i..], leading_punctuation(after.all[j..]))
}

fn leading_punctuation(keys: [Text]) -> [Text] {
  keys[..keys.find_where(key => not is_only_punctuation(key)) else keys.size]
}
