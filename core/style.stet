// Repairs of case and punctuation, and what becomes of punctuation that stands alone when the words
// around it are repaired.

part of repairs

fn Draft.repair_style(edit self, moves: Moves) {
  proved require @is_safe() and same_words_agree(@revision.slots)
  proved require @frozen is :nothing or moves.cover(@revision, @next_word_line)
  claim @is_safe() and @differs_only_in_slots_from(old self)

  revision = @revision
  for at, slot in revision.slots {
    invariant @is_safe() and @differs_only_in_slots_from(old self)

    if @takes_restyled_word(slot) or @takes_other_punctuation(at, moves) {
      @accept_if_allowed(at, [Slot { ..slot, shown: slot.heard }])
    }
  }
}

fn Draft.takes_restyled_word(self, slot: Slot) -> Bool {
  slot.is_same_word and (@is_open(slot) or @frozen is :everything)
}

// Whether punctuation that stands alone is put into this slot, replaced there or taken out.
fn Draft.takes_other_punctuation(self, at: SlotIndex, moves: Moves) -> Bool {
  slot = @revision.slots[at]
  if slot.is_same_word or not slot.is_punctuation { return false }
  if slot.line < @first_line or not @follows_right_word(at) { return false }
  if @is_open(slot) { return true }

  match @frozen {
    :nothing => false
    // A frozen line that's being repaired anyway takes its punctuation too.
    :wording => not moves.involve(slot) and @has_changed(slot.line)
    :everything => not moves.involve(slot)
  }
}

// Punctuation goes with the word before it. So it stays as it is if that one can't be repaired,
// and none is put on a later line, where it could push a word off.
fn Draft.follows_right_word(self, at: SlotIndex) -> Bool {
  word = word_before(@slots, at) else return true
  (word.is_same_word or word.shown == word.heard)
    and (@slots[at].heard is none or @slots[at].line == word.line)
}

fn word_before(slots: [Slot], at: SlotIndex) -> read Slot? {
  slots[..at].last_where(slot => not slot.is_punctuation)
}

fn Draft.has_changed(self, line: Int) -> Bool {
  (start, end) = @slots_of(line)
  @slots[start..end] != @revision.slots[start..end]
}

// Whether it overlaps or touches this slot. Punctuation doesn't keep two words apart.
fn Stretch.reaches(self, at: SlotIndex, slots: [Slot]) -> Bool {
  slots[min(@end, at)..at].all(slot => slot.is_punctuation)
}

// The same stretch, with the punctuation that's next to it on its lines.
fn Stretch.with_punctuation(self, slots: [Slot]) -> Stretch {
  (first, last) = (slots[@start].line, slots[@end - 1].line)
  before = slots[..@start].find_last_where(slot => not slot.is_punctuation or slot.line != first)
  after = slots[@end..].find_where(slot => not slot.is_punctuation or slot.line != last)
  Stretch { start: (before else -1) + 1, end: @end + (after else slots.size - @end) }
}

// Punctuation doesn't keep a line from going to another speaker, but takes its words' label.
fn with_punctuation_relabeled(slots: [Slot]) -> List<Slot> {
  slots.map(slot => {
    if not slot.is_punctuation { return slot }
    first = slots.first_where(other => other.line == slot.line and other.shows_word())
    speaker = first?.shown?.speaker else return slot
    Slot { ..slot, shown: slot.shown.map(word => Word { ..word, speaker }) }
  })
}

// To leave a line with only its punctuation is as good as emptying it.
fn loses_every_word(line: Line, slots: [Slot]) -> Bool {
  0 < line.words.count(shown => shown.word.is_punctuation()) < line.words.size
    and words_of(line, slots, is_final: false).all(shown => shown.word.is_punctuation())
}
