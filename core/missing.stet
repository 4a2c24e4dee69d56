// Finds the words that a final result inserts and that can't be shown. Unlike a replacement, such a
// word leaves nothing on its line that could be shown as outdated.

import ./revision { Move }
import ./slots { Slot }

// The lines that lack an inserted word, given the slots with the repairs that are shown. A word
// that has only been reordered isn't lacking, since it stays where it was. The last `leftovers` of
// the shown words don't count as reordered, since the next utterance may confirm them as its own.
pub fn lines_missing_words(slots: [Slot], moved_later: [Move], leftovers: Size) -> List<Int> {
  var lines = List<Int>(), outdated_below = List<Text>(), is_at_end = true, shown_below = 0
  outdated = Set.of(slots.filter_map(outdated_key))
  for at, slot in reverse slots {
    if slot.keeps_word() { is_at_end = false }

    // This word may have moved earlier, unless a new one has taken its place. After the last word
    // that's kept, a new one may just be the speech going on.
    if shown_below >= leftovers and outdated_key(slot) is some(key) {
      is_replaced = slot.heard is some(heard) and not outdated.has(heard.key())
      if is_at_end or not is_replaced { outdated_below.push(key) }
    }

    if slot.shown is not none {
      // A word that was taken for this leftover one hasn't been added to the speech either.
      if shown_below < leftovers and moved_later.any(move => move.from == at) {
        lines.push(slot.line)
      }

      shown_below += 1
      continue
    }

    inserted = slot.heard_word() else continue
    if moved_later.any(move => move.to == at and outdated_key(slots[move.from]) is not none) {
      continue
    }

    if outdated_below.find(inserted.key()) is some(found) {
      outdated_below.remove(found)
    } else {
      lines.push(slot.line)
    }
  }

  lines
}

// The key of the word that a slot shows, if the result has another word there, or none at all.
fn outdated_key(slot: Slot) -> Text? {
  if slot.is_same_word { return none }
  key = try slot.shown?.key()
  if slot.heard?.key() == key { none } else { key }
}
