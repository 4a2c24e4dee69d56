// Finds the words that a final result inserts and that can't be shown. Unlike a replacement, such a
// word leaves nothing on its line that could be shown as outdated.

import ./leftovers { Leftovers }
import ./revision { Move }
import ./slots { Slot, SlotIndex, heard_end }

type WordAt { at: SlotIndex, key: Text }

// The lines that lack a word, given the slots with the repairs that are shown. A line lacks each
// inserted word that isn't shown, unless that word has only moved, and stays where it was.
//
// But a leftover word can't stand for one that has moved, since the next utterance may confirm it
// as its own. If it was taken to have moved later, its line lacks the word that was left out for
// it.
pub fn lines_missing_words(slots: [Slot], moved_later: [Move], leftovers: Leftovers) -> List<Int> {
  first_leftover = if leftovers.words.is_empty() { slots.size } else { heard_end(slots) }

  var lacking = unshown_words(slots).filter(word => not has_moved_later(word, moved_later, slots))
  for stayed in may_have_moved_earlier(slots, first_leftover) {
    // It stands for one copy at most, which is the nearest.
    above = lacking[..lacking.partition_point(word => word.at < stayed.at)]
    if above.find_last_where(word => word.key == stayed.key) is some(found) {
      lacking.remove(found)
    }
  }

  left_out =
    moved_later.filter(move => move.from >= first_leftover and slots[move.from].shown is not none)
  lacking.map(word => slots[word.at].line) + left_out.map(move => slots[move.from].line)
}

// The result's words that have nothing in their slots.
fn unshown_words(slots: [Slot]) -> List<WordAt> {
  var unshown = List<WordAt>()
  for at, slot in slots {
    if slot.shown is none and slot.heard_word() is some(word) {
      unshown.push(WordAt { at, key: word.key() })
    }
  }

  unshown
}

fn has_moved_later(word: WordAt, moved_later: [Move], slots: [Slot]) -> Bool {
  moved_later.any(move => move.to == word.at and outdated_key(slots[move.from]) is not none)
}

// An outdated word before `end` may have moved earlier, unless a new one has taken its place. After
// the last word that's kept, a new one may just be the speech going on.
fn may_have_moved_earlier(slots: [Slot], end: SlotIndex) -> List<WordAt> {
  outdated = Set.of(slots.filter_map(outdated_key))
  last_kept = slots.find_last_where(slot => slot.keeps_word()) else -1
  var found = List<WordAt>()
  for at, slot in slots[..end] {
    key = outdated_key(slot) else continue
    is_replaced = slot.heard is some(heard) and not outdated.has(heard.key())
    if at > last_kept or not is_replaced { found.push(WordAt { at, key }) }
  }

  found
}

// The key of the word that a slot shows, if the result has another word there, or none at all.
fn outdated_key(slot: Slot) -> Text? {
  if slot.is_same_word { return none }
  key = try slot.shown?.key()
  if slot.heard?.key() == key { none } else { key }
}
