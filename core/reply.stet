// Finds where a result goes on to another speaker in the place of the last words shown. An
// alignment takes that reply for their repair, so it would be lost if that can't be shown. A
// boundary before the reply makes it new speech.

import ./boundary { Boundary }
import ./punctuation { WordPlaces }
import ./queue { Upcoming }
import ./revision { Revision }
import ./slots { Slot, SlotIndex }

// A reply's first word is in the slot `start`, but it belongs after all the slots before `end`.
pub data Reply { start: SlotIndex, end: SlotIndex }

// What a reply is taken for. A `:held_change` is a repair too, but one that may never be shown.
pub type Role = repair | held_change | speech

// Another speaker's words are only a repair if it can be shown. But a guess may only be cut short
// for a moment, so a partial result that does no more than that turns no repair into speech.
pub table role(is_final: Bool, is_shown: Bool, is_cut_short: Bool) -> Role {
  true  | true  | _     => :repair
  true  | false | _     => :speech
  false | true  | _     => :held_change
  false | false | true  => :repair
  false | false | false => :speech
}

// A reply that's being held back as a repair is new speech after all, if its line is wiped.
// These words then come before the waiting ones, and these are the utterance's boundaries.
pub data AsSpeech { words: List<Upcoming>, boundaries: List<Boundary> }

// Compares the two revisions of a result, which take its reply for a repair and for speech.
pub fn as_speech(repairing: Revision, speaking: Revision) -> AsSpeech? {
  count = speaking.upcoming.size - repairing.upcoming.size
  if count <= 0 { return none }
  AsSpeech {
    words: speaking.upcoming[..count].filter(each => each.moved_from is none),
    boundaries: speaking.boundaries,
  }
}

// After the last word that's kept, each of the result's turns repairs the next shown words of its
// own speaker. The first turn that has none is a reply, which belongs after them all. Otherwise the
// last turn is one if it has landed on another speaker's words, ahead of its own.
pub fn find(slots: [Slot]) -> Reply? {
  kept = slots.find_last_where(slot => slot.keeps_word()) else -1
  var own = kept + 1, speaker = slots.get(kept)?.heard?.speaker, found: Reply? = none

  // A turn that shares a word with the shown ones may only have changed its label.
  var is_in_turn = slots.get(kept)?.shown?.speaker != speaker
  for at in kept + 1..slots.size {
    word = slots[at].heard_word() else continue
    if is_in_turn and word.speaker == speaker { continue }

    // Words that the alignment has passed over were replaced by an earlier result.
    while own < at and not slots[own].hears_word() { own += 1 }
    own += slots[own..].find_where(
      slot => slot.shows_word() and slot.shown?.speaker == word.speaker
    ) else return Reply { start: at, end: slots.size }
    follows_another = speaker is some(earlier) and earlier != word.speaker
    found = if follows_another and at < own { Reply { start: at, end: own } } else { none }
    (speaker, is_in_turn) = (word.speaker, true)
  }

  found
}

// Whether these repaired slots show all of the reply's words that they have.
pub fn Reply.is_shown(self, slots: [Slot]) -> Bool {
  slots[@start..].all(slot => not slot.hears_word() or slot.shown == slot.heard)
}

// These boundaries, with one that puts the revision's reply where it belongs.
pub fn Reply.added_to(self, boundaries: [Boundary], revision: Revision) -> List<Boundary> {
  replaced =
    revision.slots[@start..@end].filter(slot => slot.shows_word()).filter_map(slot => slot.shown)
  heard_words = WordPlaces.of(revision.slots, slot => slot.hears_word())
  made = Boundary {
    start: revision.shown_words.words_before(@start),
    end: revision.shown_words.words_before(@end),
    replaced: replaced.map(word => word.key()),
    guess: copy revision.word_keys[..heard_words.words_before(@start)],
    cause: :reply,
  }

  boundaries.filter(each => each.end <= made.start)
    + [made]
    + boundaries.filter(each => each.end > made.end)
}
