// Decides which of a revision's repairs are shown. Accepting one copies the heard words of its
// slots over the shown ones, so afterward the slots say what each line should read.

part proofs/repairs

import ./queue { Upcoming }
import ./revision { Revision }
import ./rules {
  bare, frozen_gain, hops_off_no_frozen_line, fits, has_one_speaker, keeps_wiped_lines, make_a_line,
  statuses_take_no_room,
}
import ./screen { Line, Screen, can_be_line }
import ./settings { Settings }
import ./slots { Slot, guessed_words, heard_end, same_words_agree, shown_on, stand_for }
import ./words { ShownWord, Word, copies }

// The slots from `start` up to `end`. They're repaired together or not at all, since half of a
// change from "ice cream" to "I scream" would be worse than none.
type Stretch { start: Size, end: Size }

// The repairs that have been accepted so far. No line before `first_line` may be repaired.
type Draft { screen: read Screen, first_line: Int, slots: List<Slot> }
  claim spoil_no_line(@slots, @screen)
  claim @first_line >= @screen.wiped and leave_wiped_lines(@slots, @screen)

// What a line reads with these slots: its words from earlier utterances, and then theirs.
pub spec fn reading(line: Line, slots: [Slot]) -> [Word] {
  if line.is_correction { return bare(line.words) }
  bare(line.words.filter(shown => shown.status is not :provisional)) + shown_on(slots, line.number)
}

// The open line can pass words on to the next, but a frozen line has to hold all of its own. No
// line may be emptied, since that would cut its reading time short.
pub spec fn can_hold(line: Line, words: [Word], settings: Settings) -> Bool {
  if line.is_frozen { make_a_line(words, settings) } else { words.size >= 1 }
}

pub spec fn spoil_no_line(slots: [Slot], screen: Screen) -> Bool {
  every line in screen.lines { can_hold(line, reading(line, slots), screen.settings) }
}

// A wiped line's slots have just the words that it's showing.
pub spec fn leave_wiped_lines(slots: [Slot], screen: Screen) -> Bool {
  every line in screen.lines {
    if line.number < screen.wiped { shown_on(slots, line.number) == guessed_words(line) }
  }
}

// How many more times a line has this word with these slots than it has now.
pub spec fn gain(line: Line, slots: [Slot], spelling: Text?) -> Int {
  copies(reading(line, slots), spelling) - copies(bare(line.words), spelling)
}

// If a frozen line loses this word, no line gains it, and it isn't still to come.
pub spec fn move_no_frozen_word(
  slots: [Slot],
  upcoming: [Upcoming],
  screen: Screen,
  spelling: Text?,
) -> Bool {
  if (any line in screen.lines { line.is_frozen and gain(line, slots, spelling) < 0 }) {
    (every line in screen.lines { gain(line, slots, spelling) <= 0 })
      and every each in upcoming { each.word.spelling() != spelling }
  }
}

// Returns the slots, with the repairs that are shown.
pub fn repair(screen: Screen, revision: Revision, is_final: Bool) -> List<Slot> {
  proved require stand_for(revision.slots, screen) and same_words_agree(revision.slots)
  claim spoil_no_line(result, screen) and leave_wiped_lines(result, screen)
  claim every spelling: Text? {
    move_no_frozen_word(result, revision.upcoming, screen, spelling)
  }

  prove every line in screen.lines {
    make_a_line(reading(line, revision.slots), screen.settings)
  } by {
    unrepaired_line_is_sound(line, revision.slots, screen.settings)
  }

  // Each repair restarts a line's reading time. If partial results could repair a frozen line,
  // a restless recognizer could keep it from ever scrolling. Nor may anything keep a wiped line up.
  frozen = if is_final { screen.settings.frozen_corrections } else { :nothing }
  first_line = if frozen is :nothing { screen.next_word_line() } else { screen.first_unwiped() }
  var draft = Draft { screen, first_line, slots: revision.slots }

  for line in screen.lines {
    invariant identical(draft.screen, screen)
      and are_safe(draft.slots, revision, screen.next_word_line())

    if line.is_frozen and line.number >= first_line { draft.repair_speaker(line, revision) }
  }

  stretches =
    changed_stretches(revision.slots).filter(each => revision.slots[each.start].line >= first_line)
  moves = if stretches.is_empty() and frozen is :nothing {
    Moves {}
  } else {
    Moves(revision, screen.next_word_line())
  }

  for stretch in stretches {
    invariant identical(draft.screen, screen)
      and are_safe(draft.slots, revision, screen.next_word_line())

    wider = stretch.with_punctuation(revision.slots)
    touched = revision.slots[wider.start..wider.end]
    if touched.any(slot => not slot.is_punctuation and moves.involve(slot)) { continue }

    // Words that are cut off the end may start the next utterance, so a frozen line keeps them.
    last = revision.slots[stretch.end - 1]
    is_cut_off = stretch.end > heard_end(revision.slots) and revision.upcoming.is_empty()
    if is_cut_off and last.line < screen.next_word_line() { continue }

    draft.repair_words(wider)
  }

  // Style comes last, so that a comma can't take the room that a word needs.
  for at, slot in revision.slots {
    invariant identical(draft.screen, screen)
      and are_safe(draft.slots, revision, screen.next_word_line())

    is_open = slot.line == screen.next_word_line()
    is_wanted = if slot.is_same_word {
      is_open or frozen is :everything
    } else if slot.is_punctuation and slot.line >= first_line and draft.follows_right_word(at) {
      // A frozen line that's being repaired anyway takes its punctuation too.
      is_open
        or (frozen is not :nothing
          and not moves.involve(slot)
          and (frozen is :everything or draft.has_changed(slot.line, revision)))
    } else {
      false
    }

    if is_wanted {
      draft.accept_if_allowed(at, [Slot { ..slot, shown: slot.heard }])
    }
  }

  spec next_word_line = screen.next_word_line()
  prove every spelling: Text? {
    move_no_frozen_word(draft.slots, revision.upcoming, screen, spelling)
  } by {
    safe_slots_move_no_word(draft.slots, revision, screen, next_word_line, spelling)
  }

  draft.slots
}

// A reordered word that has to stay where it was isn't shown a second time, and nor is the
// punctuation that follows it.
pub fn drop_repeats(repaired: [Slot], edit upcoming: List<Upcoming>) {
  claim every each in upcoming { (old upcoming).has(each) }
  claim if (every each in old upcoming { each.moved_from is none }) { upcoming == old upcoming }

  if upcoming.any(each => each.moved_from is not none) {
    var is_repeat = false
    for each in replace(edit upcoming, []) {
      if not each.word.is_punctuation() { is_repeat = still_shows(repaired, each) }
      if not is_repeat { upcoming.push(each) }
    }
  }
}

fn still_shows(repaired: [Slot], upcoming: Upcoming) -> Bool {
  upcoming.moved_from is some(at) and repaired[at].shown?.key() == upcoming.word.key()
}

// Changed words that are next to each other make one stretch, and so do both ends of a move along a
// line. Punctuation that stands alone is only style, and doesn't keep two words apart.
fn changed_stretches(slots: [Slot]) -> List<Stretch> {
  var stretches = List<Stretch>(), line_start = 0
  for at, slot in slots {
    if slot.is_punctuation { continue }
    if slot.line != slots[line_start].line { line_start = at }
    if slot.is_same_word { continue }
    if at == line_start and word_before(slots, at) is some(before) and starts_reply(slot, before) {
      stretches.push(Stretch { start: at, end: at + 1 })
      continue
    }

    other_end = slots[line_start..at].find_where(other => gives(other, slot) or gives(slot, other))
    var start = if other_end is some(offset) { line_start + offset } else { at }
    while stretches.last() is some(earlier)
        and slots[min(earlier.end, start)..start].all(each => each.is_punctuation) {
      start = min(start, stretches.remove(stretches.size - 1).start)
    }

    stretches.push(Stretch { start, end: at + 1 })
  }

  stretches
}

// The same stretch, with the punctuation that's next to it on its lines.
fn Stretch.with_punctuation(self, slots: [Slot]) -> Stretch {
  (first, last) = (slots[@start].line, slots[@end - 1].line)
  before = slots[..@start].find_last_where(slot => not slot.is_punctuation or slot.line != first)
  after = slots[@end..].find_where(slot => not slot.is_punctuation or slot.line != last)
  Stretch { start: (before else -1) + 1, end: @end + (after else slots.size - @end) }
}

fn word_before(slots: [Slot], at: Size) -> read Slot? {
  slots[..at].last_where(slot => not slot.is_punctuation)
}

// Punctuation goes with the word before it. So it stays as it is if that one can't be repaired,
// and none is put on a later line, where it could push a word off.
fn Draft.follows_right_word(self, at: Size) -> Bool {
  word = word_before(@slots, at) else return true
  (word.is_same_word or word.shown == word.heard)
    and (@slots[at].heard is none or @slots[at].line == word.line)
}

fn Draft.has_changed(self, line: Int, revision: Revision) -> Bool {
  (start, end) = @slots_of(line)
  @slots[start..end] != revision.slots[start..end]
}

// A reply's own repairs don't wait for the words before it to be dropped, which they may never
// be.
fn starts_reply(slot: Slot, before: Slot) -> Bool {
  before.heard is none and slot.heard is some(word) and before.shown?.speaker != word.speaker
}

// Whether the revision takes a word out of one slot and has it in the other.
fn gives(from: Slot, to: Slot) -> Bool {
  not from.is_same_word
    and not to.is_same_word
    and from.shown is some(shown)
    and to.heard is some(heard)
    and shown.key() == heard.key()
}

fn Draft.repair_words(edit self, stretch: Stretch) {
  claim identical(@screen, old @screen) and @slots.size == (old @slots).size
  claim every at, earlier in old @slots {
    keeps_its_word(@slots[at], earlier)
      or (stretch.start <= at < stretch.end
        and not earlier.is_punctuation
        and is_repaired(@slots[at], earlier))
  }

  wanted = @slots[stretch.start..stretch.end].map(slot => Slot {
    ..slot,
    shown: if slot.is_same_word or slot.is_punctuation { slot.shown } else { slot.heard },
  })

  // Punctuation doesn't keep a line from going to another speaker.
  relabeled = wanted.map(slot => {
    if not slot.is_punctuation { return slot }
    speaker = wanted.first_where(
      other => other.line == slot.line and other.shows_word()
    )?.shown?.speaker else return slot
    Slot { ..slot, shown: slot.shown.map(word => Word { ..word, speaker }) }
  })

  @accept_if_allowed(stretch.start, relabeled)
}

// A frozen line can't be split, so it only changes its speaker if all of its words do.
fn Draft.repair_speaker(edit self, line: Line, revision: Revision) {
  claim identical(@screen, old @screen) and @slots.size == (old @slots).size
  claim every at, earlier in old @slots { keeps_its_word(@slots[at], earlier) }

  (start, end) = @slots_of(line.number)
  labels = @slots[start..end].filter_map(slot => if slot.shows_word() {
    slot.heard?.speaker
  } else {
    none
  })

  speaker = labels.first() else return
  if labels.any(label => label != speaker) { return }

  // Unless a word that's kept has changed its label too, these are just someone else's words.
  if speaker == line.speaker() or not revision.relabels(line.speaker(), speaker) { return }

  wanted = @slots[start..end].map(slot => Slot {
    ..slot,
    shown: slot.shown.map(word => Word { ..word, speaker }),
  })

  @accept_if_allowed(start, wanted)
}

// Puts these slots in from `start` on, unless that would spoil one of their lines.
fn Draft.accept_if_allowed(edit self, start: Size, wanted: [Slot]) {
  proved require start + wanted.size <= @slots.size
  proved require every at, slot in wanted { slot.line == @slots[start + at].line }
  claim identical(@screen, old @screen)
  claim @slots == old @slots
    or @slots == (old @slots)[..start] + wanted + (old @slots)[start + wanted.size..]

  end = start + wanted.size
  if wanted.any(slot => slot.line < @first_line) or wanted == @slots[start..end] { return }

  before = copy @slots[start..end]
  overwrite(edit @slots, start, wanted)
  if not @screen.lines.all(
    line => wanted.all(slot => slot.line != line.number)
      or (is_sound(line, @slots, @screen.settings) and not loses_every_word(line, @slots))
  ) {
    overwrite(edit @slots, start, before)
  }
}

fn overwrite(edit slots: List<Slot>, start: Size, wanted: [Slot]) {
  proved require start + wanted.size <= slots.size
  claim slots == (old slots)[..start] + wanted + (old slots)[start + wanted.size..]

  for at, slot in wanted { slots[start + at] = slot }
}

fn is_sound(line: Line, slots: [Slot], settings: Settings) -> Bool {
  claim result == can_hold(line, reading(line, slots), settings)

  words = words_of(line, slots, is_final: false)
  if line.is_frozen { can_be_line(words, settings) } else { not words.is_empty() }
}

// To leave a line with only its punctuation is as good as emptying it.
fn loses_every_word(line: Line, slots: [Slot]) -> Bool {
  0 < line.words.count(shown => shown.word.is_punctuation()) < line.words.size
    and words_of(line, slots, is_final: false).all(shown => shown.word.is_punctuation())
}

fn Draft.slots_of(self, line: Int) -> (Size, Size) {
  start = @slots.partition_point(slot => slot.line < line)
  (start, @slots.partition_point(slot => slot.line <= line))
}

// The words that a line should have. The open line's may be too many for it.
pub fn words_of(line: Line, slots: [Slot], is_final: Bool) -> List<ShownWord> {
  claim bare(result) == reading(line, slots)
  claim if line.is_correction { result == line.words }

  if line.is_correction { return line.words }
  var words = line.words.filter(shown => shown.status is not :provisional)
  for at, slot in slots {
    invariant bare(words) == reading(line, slots[..at])

    if slot.line != line.number { continue }
    word = slot.shown else continue
    is_right = slot.heard is some(heard) and heard.says_the_same_as(word)
    words.push(ShownWord {
      word,
      status: if not is_final { :provisional } else if is_right { :confirmed } else { :outdated },
    })
  }

  words
}

// The lines that a revision takes each word off, and those that it puts it on, by the word's key.
// If it does both on different lines, the viewer would see that word hop from one to the other.
type Moves { leaving: Map<Text, Set<Int>> = Map(), arriving: Map<Text, Set<Int>> = Map() }

fn Moves.new(revision: Revision, next_word_line: Int) -> Moves {
  claim every slot in revision.slots {
    if not slot.is_same_word and slot.heard is some(word) { result.arrives(word, slot.line) }
  }

  claim every each in revision.upcoming { result.arrives(each.word, next_word_line) }

  var moves = Moves {}
  for at, slot in revision.slots {
    if slot.is_same_word { continue }
    if at >= revision.distant_end and slot.shown is some(word) {
      moves.leaving.get_or_insert(word.key(), Set()).add(slot.line)
    }

    if slot.heard is some(word) {
      moves.arriving.get_or_insert(word.key(), Set()).add(slot.line)
    }
  }

  for upcoming in revision.upcoming {
    moves.arriving.get_or_insert(upcoming.word.key(), Set()).add(next_word_line)
  }

  moves
}

// Both ends of a move count. Showing just one of them would drop the word, or show it twice.
fn Moves.involve(self, slot: Slot) -> Bool {
  if slot.is_same_word { return false }
  (slot.shown is some(shown) and has_other_line(@arriving, shown.key(), slot.line))
    or (slot.heard is some(heard) and has_other_line(@leaving, heard.key(), slot.line))
}

fn has_other_line(lines_by_key: Map<Text, Set<Int>>, key: Str, line: Int) -> Bool {
  lines_by_key.get(key) is some(lines) and lines.any(other => other != line)
}
