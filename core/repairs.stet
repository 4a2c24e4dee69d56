// Decides which of a revision's repairs are shown. Accepting one copies the heard words of its
// slots over the shown ones, so afterward the slots say what each line should read.

part style, proofs/repairs

import ./queue { Upcoming }
import ./revision { Revision }
import ./rules {
  bare, frozen_gain, hops_off_no_frozen_line, fits, has_one_speaker, keeps_wiped_lines, make_a_line,
  statuses_take_no_room,
}
import ./screen { Line, Screen, can_be_line }
import ./settings { FrozenCorrections, Settings }
import ./slots { Slot, SlotIndex, guessed_words, heard_end, same_words_agree, shown_on, stand_for }
import ./words { ShownWord, Word, copies }

// The slots from `start` up to `end`. They're repaired together or not at all, since half of a
// change from "ice cream" to "I scream" would be worse than none.
type Stretch { start: SlotIndex, end: SlotIndex }

// The repairs that have been accepted so far.
type Draft {
  screen: read Screen,
  revision: read Revision,
  // What a frozen line takes from this result.
  frozen: FrozenCorrections,
  // No line before this one may be repaired.
  first_line: Int,
  // The open line, or else the next one.
  next_word_line: Int,
  slots: List<Slot>,
}
  claim spoil_no_line(@slots, @screen)
  claim @first_line >= @screen.wiped and leave_wiped_lines(@slots, @screen)

// What a line reads with these slots: its words from earlier utterances, and then theirs.
pub spec fn reading(line: Line, slots: [Slot]) -> [Word] {
  if line.is_correction { return bare(line.words) }
  bare(line.words.filter(shown => shown.status is not :provisional)) + shown_on(slots, line.number)
}

// The open line can pass words on to the next, but a frozen line has to hold all of its own. No
// line may be emptied, since that would cut its reading time short.
pub spec fn can_hold(line: Line, words: [Word], settings: Settings) -> Bool {
  if line.is_frozen { make_a_line(words, settings) } else { words.size >= 1 }
}

pub spec fn spoil_no_line(slots: [Slot], screen: Screen) -> Bool {
  every line in screen.lines { can_hold(line, reading(line, slots), screen.settings) }
}

// A wiped line's slots have just the words that it's showing.
pub spec fn leave_wiped_lines(slots: [Slot], screen: Screen) -> Bool {
  every line in screen.lines {
    if line.number < screen.wiped { shown_on(slots, line.number) == guessed_words(line) }
  }
}

// How many more times a line has this word with these slots than it has now.
pub spec fn gain(line: Line, slots: [Slot], spelling: Text?) -> Int {
  copies(reading(line, slots), spelling) - copies(bare(line.words), spelling)
}

// If a frozen line loses this word, no line gains it, and it isn't still to come.
pub spec fn move_no_frozen_word(
  slots: [Slot],
  upcoming: [Upcoming],
  screen: Screen,
  spelling: Text?,
) -> Bool {
  if (any line in screen.lines { line.is_frozen and gain(line, slots, spelling) < 0 }) {
    (every line in screen.lines { gain(line, slots, spelling) <= 0 })
      and every each in upcoming { each.word.spelling() != spelling }
  }
}

// Returns the slots, with the repairs that are shown.
pub fn repair(screen: Screen, revision: Revision, is_final: Bool) -> List<Slot> {
  proved require stand_for(revision.slots, screen) and same_words_agree(revision.slots)
  claim spoil_no_line(result, screen) and leave_wiped_lines(result, screen)
  claim every spelling: Text? {
    move_no_frozen_word(result, revision.upcoming, screen, spelling)
  }

  prove every line in screen.lines {
    make_a_line(reading(line, revision.slots), screen.settings)
  } by {
    unrepaired_line_is_sound(line, revision.slots, screen.settings)
  }

  // Each repair restarts a line's reading time. If partial results could repair a frozen line,
  // a restless recognizer could keep it from ever scrolling. Nor may anything keep a wiped line up.
  frozen = if is_final { screen.settings.frozen_corrections } else { :nothing }
  next_word_line = screen.next_word_line()
  first_line = if frozen is :nothing { next_word_line } else { screen.first_unwiped() }
  var draft = Draft { screen, revision, frozen, first_line, next_word_line, slots: revision.slots }

  // Most partial results have no words to repair, and then nothing asks which ones move.
  stretches =
    changed_stretches(revision.slots).filter(each => revision.slots[each.start].line >= first_line)
  moves = if stretches.is_empty() and frozen is :nothing {
    Moves {}
  } else {
    Moves(revision, next_word_line)
  }

  // Style comes last, so that a comma can't take the room that a word needs.
  draft.repair_speakers()
  draft.repair_wording(stretches, moves)
  draft.repair_style(moves)

  prove every spelling: Text? {
    move_no_frozen_word(draft.slots, revision.upcoming, screen, spelling)
  } by {
    safe_slots_move_no_word(draft.slots, revision, screen, next_word_line, spelling)
  }

  draft.slots
}

// A reordered word that has to stay where it was isn't shown a second time, and nor is the
// punctuation that follows it.
pub fn drop_repeats(repaired: [Slot], edit upcoming: List<Upcoming>) {
  claim every each in upcoming { (old upcoming).has(each) }
  claim if (every each in old upcoming { each.moved_from is none }) { upcoming == old upcoming }

  if upcoming.any(each => each.moved_from is not none) {
    var is_repeat = false
    for each in replace(edit upcoming, []) {
      if not each.word.is_punctuation() { is_repeat = still_shows(repaired, each) }
      if not is_repeat { upcoming.push(each) }
    }
  }
}

fn still_shows(repaired: [Slot], upcoming: Upcoming) -> Bool {
  upcoming.moved_from is some(at) and repaired[at].shown?.key() == upcoming.word.key()
}

// Changed words that are next to each other make one stretch, and so do both ends of a move along a
// line.
fn changed_stretches(slots: [Slot]) -> List<Stretch> {
  var stretches = List<Stretch>()
  for at, slot in slots {
    if not slot.changes_word() { continue }
    if starts_reply(slots, at) {
      stretches.push(Stretch { start: at, end: at + 1 })
      continue
    }

    var start = other_end_of_move(slots, at) else at
    while stretches.last() is some(earlier) and earlier.reaches(start, slots) {
      start = min(start, stretches.remove(stretches.size - 1).start)
    }

    stretches.push(Stretch { start, end: at + 1 })
  }

  stretches
}

// Whether this slot starts a line, with another speaker's word, after a word that's dropped. That
// reply's own repairs don't wait for the words before it to be dropped, which they may never be.
fn starts_reply(slots: [Slot], at: SlotIndex) -> Bool {
  before = word_before(slots, at) else return false
  before.line != slots[at].line
    and before.heard is none
    and slots[at].heard is some(word)
    and before.shown?.speaker != word.speaker
}

// The first earlier slot on the same line that this one gives a word to, or takes one from.
fn other_end_of_move(slots: [Slot], at: SlotIndex) -> SlotIndex? {
  slot = slots[at]
  line_start = slots[..at].partition_point(other => other.line < slot.line)
  offset = try slots[line_start..at].find_where(other => gives(other, slot) or gives(slot, other))
  line_start + offset
}

// Whether the revision takes a word out of one slot and has it in the other.
fn gives(from: Slot, to: Slot) -> Bool {
  not from.is_same_word
    and not to.is_same_word
    and from.shown is some(shown)
    and to.heard is some(heard)
    and shown.key() == heard.key()
}

fn Draft.repair_wording(edit self, stretches: [Stretch], moves: Moves) {
  proved require @is_safe() and (stretches.is_empty() or moves.cover(@revision, @next_word_line))
  claim @is_safe() and @differs_only_in_slots_from(old self)

  for stretch in stretches {
    invariant @is_safe() and @differs_only_in_slots_from(old self)

    wider = stretch.with_punctuation(@revision.slots)
    touched = @revision.slots[wider.start..wider.end]
    if touched.any(slot => slot.changes_word() and moves.involve(slot)) { continue }
    if not @cuts_off_frozen_words(stretch) { @repair_words(wider) }
  }
}

// Words that are cut off the end may start the next utterance, so a frozen line keeps them.
fn Draft.cuts_off_frozen_words(self, stretch: Stretch) -> Bool {
  stretch.end > heard_end(@revision.slots)
    and @revision.upcoming.is_empty()
    and not @is_open(@revision.slots[stretch.end - 1])
}

fn Draft.is_open(self, slot: Slot) -> Bool { slot.line == @next_word_line }

fn Draft.repair_words(edit self, stretch: Stretch) {
  claim @differs_only_in_slots_from(old self) and @slots.size == (old @slots).size
  claim every at, earlier in old @slots {
    keeps_its_word(@slots[at], earlier)
      or (stretch.start <= at < stretch.end
        and earlier.changes_word()
        and is_repaired(@slots[at], earlier))
  }

  wanted = @slots[stretch.start..stretch.end].map(slot => Slot {
    ..slot,
    shown: if slot.changes_word() { slot.heard } else { slot.shown },
  })

  @accept_if_allowed(stretch.start, with_punctuation_relabeled(wanted))
}

fn Draft.repair_speakers(edit self) {
  proved require @is_safe()
  claim @is_safe() and @differs_only_in_slots_from(old self)

  screen = @screen
  for line in screen.lines {
    if line.is_frozen and line.number >= @first_line { @repair_speaker(line) }
  }
}

// A frozen line can't be split, so it only changes its speaker if all of its words do.
fn Draft.repair_speaker(edit self, line: Line) {
  claim @differs_only_in_slots_from(old self) and @slots.size == (old @slots).size
  claim every at, earlier in old @slots { keeps_its_word(@slots[at], earlier) }

  (start, end) = @slots_of(line.number)
  labels = @slots[start..end].filter_map(slot => if slot.shows_word() {
    slot.heard?.speaker
  } else {
    none
  })

  speaker = labels.first() else return
  if labels.any(label => label != speaker) { return }

  // Unless a word that's kept has changed its label too, these are just someone else's words.
  if speaker == line.speaker() or not @revision.relabels(line.speaker(), speaker) { return }

  wanted = @slots[start..end].map(slot => Slot {
    ..slot,
    shown: slot.shown.map(word => Word { ..word, speaker }),
  })

  @accept_if_allowed(start, wanted)
}

// Puts these slots in from `start` on, unless that would spoil one of their lines.
fn Draft.accept_if_allowed(edit self, start: SlotIndex, wanted: [Slot]) {
  proved require start + wanted.size <= @slots.size
  proved require every at, slot in wanted { slot.line == @slots[start + at].line }
  claim @differs_only_in_slots_from(old self)
  claim @slots == old @slots
    or @slots == (old @slots)[..start] + wanted + (old @slots)[start + wanted.size..]

  end = start + wanted.size
  if wanted.any(slot => slot.line < @first_line) or wanted == @slots[start..end] { return }

  before = copy @slots[start..end]
  overwrite(edit @slots, start, wanted)
  if not @screen.lines.all(
    line => wanted.all(slot => slot.line != line.number)
      or (is_sound(line, @slots, @screen.settings) and not loses_every_word(line, @slots))
  ) {
    overwrite(edit @slots, start, before)
  }
}

fn overwrite(edit slots: List<Slot>, start: SlotIndex, wanted: [Slot]) {
  proved require start + wanted.size <= slots.size
  claim slots == (old slots)[..start] + wanted + (old slots)[start + wanted.size..]

  for at, slot in wanted { slots[start + at] = slot }
}

fn is_sound(line: Line, slots: [Slot], settings: Settings) -> Bool {
  claim result == can_hold(line, reading(line, slots), settings)

  words = words_of(line, slots, is_final: false)
  if line.is_frozen { can_be_line(words, settings) } else { not words.is_empty() }
}

fn Draft.slots_of(self, line: Int) -> (SlotIndex, SlotIndex) {
  start = @slots.partition_point(slot => slot.line < line)
  (start, @slots.partition_point(slot => slot.line <= line))
}

// The words that a line should have. The open line's may be too many for it.
pub fn words_of(line: Line, slots: [Slot], is_final: Bool) -> List<ShownWord> {
  claim bare(result) == reading(line, slots)
  claim if line.is_correction { result == line.words }

  if line.is_correction { return line.words }
  var words = line.words.filter(shown => shown.status is not :provisional)
  for at, slot in slots {
    invariant bare(words) == reading(line, slots[..at])

    if slot.line != line.number { continue }
    word = slot.shown else continue
    is_right = slot.heard is some(heard) and heard.says_the_same_as(word)
    words.push(ShownWord {
      word,
      status: if not is_final { :provisional } else if is_right { :confirmed } else { :outdated },
    })
  }

  words
}

// The lines that a revision takes each word off, and those that it puts it on, by the word's key.
// If it does both on different lines, the viewer would see that word hop from one to the other.
type Moves { leaving: Map<Text, Set<Int>> = Map(), arriving: Map<Text, Set<Int>> = Map() }

fn Moves.new(revision: Revision, next_word_line: Int) -> Moves {
  claim result.cover(revision, next_word_line)

  var moves = Moves {}
  for at, slot in revision.slots {
    if slot.is_same_word { continue }
    if at >= revision.distant_end and slot.shown is some(word) {
      moves.leaving.get_or_insert(word.key(), Set()).add(slot.line)
    }

    if slot.heard is some(word) {
      moves.arriving.get_or_insert(word.key(), Set()).add(slot.line)
    }
  }

  for upcoming in revision.upcoming {
    moves.arriving.get_or_insert(upcoming.word.key(), Set()).add(next_word_line)
  }

  moves
}

// Both ends of a move count. Showing just one of them would drop the word, or show it twice.
fn Moves.involve(self, slot: Slot) -> Bool {
  if slot.is_same_word { return false }
  (slot.shown is some(shown) and has_other_line(@arriving, shown.key(), slot.line))
    or (slot.heard is some(heard) and has_other_line(@leaving, heard.key(), slot.line))
}

fn has_other_line(lines_by_key: Map<Text, Set<Int>>, key: Str, line: Int) -> Bool {
  lines_by_key.get(key) is some(lines) and lines.any(other => other != line)
}
