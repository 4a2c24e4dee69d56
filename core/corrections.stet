// Decides which of a revision's corrections are shown. Accepting one copies the heard words of its
// slots over the shown ones, so afterward the slots say what each line should read.

import ./revision { Revision, Slot }
import ./screen { Line, Screen }
import ./words { ShownWord }

// The slots from `start` up to `end`. They're corrected together or not at all, since half of a
// change from "ice cream" to "I scream" would be worse than none.
type Change { start: Size, end: Size }

// Returns the words that each line of the screen should have. Those of the open line may be too
// many for it.
pub fn corrected_lines(
  screen: Screen,
  revision: Revision,
  is_final: Bool,
) -> List<List<ShownWord>> {
  var slots = copy revision.slots
  moves = Moves(revision, screen.next_word_line())
  for change in wording_changes(slots) {
    if not slots[change.start..change.end].any(slot => moves.involve(slot)) {
      accept_if_allowed(edit slots, change, screen)
    }
  }

  // The open line takes new punctuation and speaker labels too.
  for edit slot in slots {
    if slot.is_same_word and slot.line == screen.next_word_line() { slot.shown = slot.heard }
  }

  screen.lines.map(line => words_of(line, slots, is_final))
}

fn wording_changes(slots: [Slot]) -> List<Change> {
  var changes = List<Change>()
  for at, slot in slots {
    if slot.is_same_word { continue }
    if edit changes.last() is some(change) and change.end == at {
      change.end = at + 1
    } else {
      changes.push(Change { start: at, end: at + 1 })
    }
  }

  changes
}

fn accept_if_allowed(edit slots: List<Slot>, change: Change, screen: Screen) {
  if slots[change.start].line != screen.next_word_line() { return }

  before = copy slots[change.start..change.end]
  for edit slot in slots[change.start..change.end] { slot.shown = slot.heard }
  if words_of(screen.lines[screen.lines.size - 1], slots, is_final: false).is_empty() {
    for at, slot in before { slots[change.start + at] = slot }
  }
}

// A line's words from earlier utterances, followed by those of its slots.
fn words_of(line: Line, slots: [Slot], is_final: Bool) -> List<ShownWord> {
  var words = line.words.filter(shown => shown.status is not :provisional)
  for slot in slots[slots.partition_point(each => each.line < line.number)..] {
    if slot.line > line.number { break }
    word = slot.shown else continue
    is_right = slot.heard is some(heard) and heard.says_the_same_as(word)
    words.push(ShownWord {
      word,
      status: if not is_final { :provisional } else if is_right { :confirmed } else { :outdated },
    })
  }

  words
}

// The lines that a revision takes each word off, and those that it puts it on, by the word's key.
// If it does both on different lines, the viewer would see that word hop from one to the other.
type Moves { leaving: Map<Text, Set<Int>> = Map(), arriving: Map<Text, Set<Int>> = Map() }

fn Moves.new(revision: Revision, next_word_line: Int) -> Moves {
  var moves = Moves {}
  for slot in revision.slots {
    if slot.is_same_word { continue }
    if slot.shown is some(word) {
      moves.leaving.get_or_insert(word.key(), Set()).add(slot.line)
    }

    if slot.heard is some(word) {
      moves.arriving.get_or_insert(word.key(), Set()).add(slot.line)
    }
  }

  for upcoming in revision.upcoming {
    moves.arriving.get_or_insert(upcoming.word.key(), Set()).add(next_word_line)
  }

  moves
}

// Both ends of a move count. Showing just one of them would drop the word, or show it twice.
fn Moves.involve(self, slot: Slot) -> Bool {
  (slot.shown is some(shown) and has_other_line(@arriving, shown.key(), slot.line))
    or (slot.heard is some(heard) and has_other_line(@leaving, heard.key(), slot.line))
}

fn has_other_line(lines_by_key: Map<Text, Set<Int>>, key: Str, line: Int) -> Bool {
  lines_by_key.get(key) is some(lines) and lines.any(other => other != line)
}
