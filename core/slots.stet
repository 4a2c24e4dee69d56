// The current utterance's places on the lines, and what a new result has for each.

import ./screen { Line, Screen }
import ./words { Word }

// A word that's showing or has scrolled off, and the number of its line.
pub data Placed { word: Word, line: Int }

// A place on a line, with the word that's there and the word that the new result has for it. It
// may be a place for punctuation that stands alone, and then neither is a real word.
pub data Slot { line: Int, shown: Word?, heard: Word?, is_same_word: Bool, is_punctuation: Bool }

// A position among all the slots, which counts those for punctuation too.
pub type SlotIndex = Size

fn Slot.new(line: Int, take shown: Word?, take heard: Word?) -> Slot {
  is_same_word = shown is some(earlier) and heard is some(later) and earlier.has_key_of(later)
  is_punctuation = if shown is some(word) {
    word.is_punctuation()
  } else {
    heard?.is_punctuation() == true
  }

  Slot { line, shown, heard, is_same_word, is_punctuation }
}

// `line` is that of the shown word, or else of the next one, which an inserted word belongs with.
// But inserted punctuation goes with the word before it.
pub fn add_slot(edit slots: List<Slot>, line: Int, take shown: Word?, take heard: Word?) {
  var slot = Slot(line, shown, heard)
  if slot.is_punctuation and slot.shown is none { slot.line = slots.last()?.line else line }
  slots.push(slot)
}

// These four only hold for real words.
pub fn Slot.keeps_word(self) -> Bool { @is_same_word and not @is_punctuation }

pub fn Slot.changes_word(self) -> Bool { not @is_same_word and not @is_punctuation }

pub fn Slot.shows_word(self) -> Bool { @shown is not none and not @is_punctuation }

pub fn Slot.hears_word(self) -> Bool { @heard is not none and not @is_punctuation }

pub fn Slot.placed(self) -> Placed? { Placed { word: try @shown, line: @line } }

pub fn Slot.heard_word(self) -> read Word? {
  if @is_punctuation { return none }
  try @heard
}

// The end of the slots that the result has anything for.
pub fn heard_end(slots: [Slot]) -> SlotIndex {
  if slots.find_last_where(slot => slot.heard is not none) is some(at) { at + 1 } else { 0 }
}

pub spec fn placed_on(placed: [Placed], line: Int) -> [Word] {
  placed.filter(each => each.line == line).map(each => each.word)
}

pub spec fn shown_on(slots: [Slot], line: Int) -> [Word] {
  slots.flat_map(slot => if slot.line == line and slot.shown is some(word) { [word] } else { [] })
}

pub spec fn guessed_words(line: Line) -> [Word] {
  line.words.filter(shown => shown.status is :provisional).map(shown => shown.word)
}

// The slots of each line have just its provisional words.
pub spec fn stand_for(slots: [Slot], screen: Screen) -> Bool {
  every line in screen.lines { shown_on(slots, line.number) == guessed_words(line) }
}

pub spec fn same_words_agree(slots: [Slot]) -> Bool {
  every slot in slots {
    if slot.is_same_word {
      slot.shown is some(shown)
        and slot.heard is some(heard)
        and shown.spelling() == heard.spelling()
    }
  }
}

// The current utterance's words that have scrolled off or are showing.
pub fn placed_words(scrolled_off: [Placed], screen: Screen) -> List<Placed> {
  proved require every each in scrolled_off { each.line < screen.scrolled }
  claim every line in screen.lines { placed_on(result, line.number) == guessed_words(line) }
  claim result.map(each => each.word)
    == scrolled_off.map(each => each.word) + screen.lines.flat_map(guessed_words)

  var placed = copy scrolled_off
  for row, line in screen.lines {
    invariant every each in placed { each.line < screen.scrolled + row }
    invariant every at in 0..row {
      placed_on(placed, screen.lines[at].number) == guessed_words(screen.lines[at])
    }

    placed.append(provisional_words(line))
  }

  placed
}

pub fn provisional_words(line: Line) -> List<Placed> {
  claim every each in result { each.line == line.number }
  claim result.map(each => each.word) == guessed_words(line)

  guesses = line.words.filter(shown => shown.status is :provisional)
  guesses.map(shown => Placed { word: shown.word, line: line.number })
}

pub fn keys_of(placed: [Placed]) -> List<Text> { placed.map(each => each.word.key()) }
