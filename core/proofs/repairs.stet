// Why the repairs spoil no line and move no frozen word. A line only loses a word if one of its
// slots was repaired, and that isn't allowed if the word arrives anywhere else.

part of repairs

proof fn unrepaired_line_is_sound(line: Line, slots: [Slot], settings: Settings) {
  require has_one_speaker(line.words), fits(line.words, settings)
  require shown_on(slots, line.number) == guessed_words(line)
  claim make_a_line(reading(line, slots), settings)

  if line.is_correction { return }
  settled = line.words.filter(shown => shown.status is not :provisional)
  guessed = line.words.filter(shown => shown.status is :provisional)
  prove settled.size + guessed.size == line.words.size
  prove settled.sum(shown => Int(shown.word.width)) + guessed.sum(shown => Int(shown.word.width))
    == line.words.sum(shown => Int(shown.word.width))
  prove reading(line, slots) == bare(settled + guessed)
  statuses_take_no_room(settled + guessed, settings)
}

spec fn holds(word: Word?, spelling: Text?) -> Bool {
  word is some(held) and held.spelling() == spelling
}

spec fn are_alike(a: Word?, b: Word?) -> Bool {
  if a is some(word) { holds(b, word.spelling()) } else { b is none }
}

// The slot's line isn't frozen, or the revision doesn't bring its word to any other line.
spec fn may_leave(slot: Slot, revision: Revision, next_word_line: Int) -> Bool {
  if slot.line == next_word_line { return true }
  word = slot.shown else return true
  (every other in revision.slots {
    other.is_same_word or other.line == slot.line or not holds(other.heard, word.spelling())
  }) and every each in revision.upcoming { each.word.spelling() != word.spelling() }
}

// The slot shows the word that it did, perhaps in another style or with another speaker.
spec fn keeps_its_word(slot: Slot, earlier: Slot) -> Bool {
  slot.line == earlier.line
    and slot.heard == earlier.heard
    and slot.is_punctuation == earlier.is_punctuation
    and slot.is_same_word == earlier.is_same_word
    and are_alike(slot.shown, earlier.shown)
}

spec fn is_repaired(slot: Slot, earlier: Slot) -> Bool {
  slot.line == earlier.line
    and slot.heard == earlier.heard
    and slot.is_punctuation == earlier.is_punctuation
    and not slot.is_same_word
    and not earlier.is_same_word
    and are_alike(slot.shown, earlier.heard)
}

// Each slot has kept its word, or has been repaired without a frozen word going to another line.
spec fn are_safe(slots: [Slot], revision: Revision, next_word_line: Int) -> Bool {
  slots.size == revision.slots.size and every at, earlier in revision.slots {
    keeps_its_word(slots[at], earlier)
      or (is_repaired(slots[at], earlier) and may_leave(earlier, revision, next_word_line))
  }
}

spec fn Draft.is_safe(self) -> Bool { are_safe(@slots, @revision, @next_word_line) }

spec fn Draft.differs_only_in_slots_from(self, earlier: Draft) -> Bool {
  identical(@screen, earlier.screen)
    and identical(@revision, earlier.revision)
    and @frozen == earlier.frozen
    and @first_line == earlier.first_line
    and @next_word_line == earlier.next_word_line
}

// Every word that the revision puts on a line, or that's still to come, is noted as arriving there.
spec fn Moves.cover(self, revision: Revision, next_word_line: Int) -> Bool {
  (every slot in revision.slots {
    if not slot.is_same_word and slot.heard is some(word) { @arrives(word, slot.line) }
  }) and every each in revision.upcoming { @arrives(each.word, next_word_line) }
}

spec fn Moves.arrives(self, word: Word, line: Int) -> Bool {
  word.spelling() is some(key) and @arriving.get(key) is some(lines) and lines.has(line)
}

proof fn copies_on_a_line(slots: [Slot], line: Int, spelling: Text?) {
  claim copies(shown_on(slots, line), spelling)
    == slots.count(slot => slot.line == line and holds(slot.shown, spelling))
}

// A line only has fewer of a word if one of its slots does.
proof fn a_slot_lost_it(fewer: [Slot], more: [Slot], line: Int, spelling: Text?) {
  require fewer.size == more.size, every at, slot in more { fewer[at].line == slot.line }
  claim if copies(shown_on(fewer, line), spelling) < copies(shown_on(more, line), spelling) {
    any at in 0..more.size {
      more[at].line == line
        and holds(more[at].shown, spelling)
        and not holds(fewer[at].shown, spelling)
    }
  }

  copies_on_a_line(fewer, line, spelling)
  copies_on_a_line(more, line, spelling)
}

proof fn gain_is_in_the_slots(line: Line, slots: [Slot], earlier: [Slot], spelling: Text?) {
  require shown_on(earlier, line.number) == guessed_words(line), not line.is_correction
  claim gain(line, slots, spelling)
    == copies(shown_on(slots, line.number), spelling)
      - copies(shown_on(earlier, line.number), spelling)
}

proof fn safe_slots_move_no_word(
  slots: [Slot],
  revision: Revision,
  screen: Screen,
  next_word_line: Int,
  spelling: Text?,
) {
  require stand_for(revision.slots, screen), are_safe(slots, revision, next_word_line)
  require every line in screen.lines { not line.is_frozen or line.number != next_word_line }
  claim move_no_frozen_word(slots, revision.upcoming, screen, spelling)

  if screen.lines.first_where(line => line.is_frozen and gain(line, slots, spelling) < 0)
      is some(loser) {
    gain_is_in_the_slots(loser, slots, revision.slots, spelling)
    a_slot_lost_it(slots, revision.slots, loser.number, spelling)
    prove every line in screen.lines { gain(line, slots, spelling) <= 0 } by {
      if not line.is_correction { gain_is_in_the_slots(line, slots, revision.slots, spelling) }
      a_slot_lost_it(revision.slots, slots, line.number, spelling)
    }
  }
}

pub proof fn repaired_lines_have_no_hop(
  before: Screen,
  after: Screen,
  slots: [Slot],
  upcoming: [Upcoming],
  queued: [Upcoming],
  spelling: Text?,
  total_gain: Int,
) {
  require move_no_frozen_word(slots, upcoming, before, spelling)
  require every each in queued { upcoming.has(each) }
  require after.scrolled == before.scrolled, after.lines.size == before.lines.size
  require every row, line in before.lines {
    if line.is_frozen { bare(after.lines[row].words) == reading(line, slots) }
  }

  require total_gain
    == before.lines.sum(line => gain(line, slots, spelling))
      + copies(queued.map(each => each.word), spelling)
  claim hops_off_no_frozen_line(before, after, spelling, total_gain)
}

pub proof fn wiped_lines_gain_nothing(
  before: Screen,
  after: Screen,
  slots: [Slot],
  spelling: Text?,
) {
  require leave_wiped_lines(slots, before)
  require after.scrolled == before.scrolled, after.lines.size == before.lines.size
  require every row, line in before.lines {
    if line.is_frozen { bare(after.lines[row].words) == reading(line, slots) }
  }

  claim keeps_wiped_lines(before, after, spelling)

  prove every line in before.lines {
    if line.number < before.wiped { gain(line, slots, spelling) == 0 }
  } by {
    if not line.is_correction { gain_is_in_the_slots(line, slots, slots, spelling) }
  }
}
