// All that's remembered of the utterance that the recognizer is still revising, apart from its
// words on the screen and in the queue. A final result replaces it with a new one.

import ./boundary { Boundary }
import ./leftovers { Leftovers, first_boundary }
import ./punctuation { Keys }
import ./queue { Waiting }
import ./repairs { repair }
import ./reply { AsSpeech }
import ./revision { Revision, are_all_new, only_adds, recent_words }
import ./screen { Line, Screen }
import ./slots {
  Placed, guessed_words, keys_of, placed_words, provisional_words, same_words_agree, stand_for,
}
import ./words { Word }

pub type CurrentUtterance {
  // What the last final result left over, until a result tells whether this one goes on from it.
  pub readonly leftovers: Leftovers,
  // Its words that have left the screen, so that they aren't shown again.
  pub readonly scrolled_off: List<Placed> = [],
  // The keys of the last partial result's real words, to tell reordered words from new ones.
  last_guess: List<Text> = [],
  // Where its results go on to new speech, as the last one counted the shown words. `recount` says
  // how that count has changed.
  boundaries: List<Boundary> = [],
  recount: Recount? = none,
}

// The shown words before `recent_start` have been revised, and there are now `added` more of them.
type Recount { recent_start: Int, added: Int }

pub fn CurrentUtterance.new(take leftovers: Leftovers = Leftovers.empty()) -> CurrentUtterance {
  CurrentUtterance { leftovers }
}

// Its words that have scrolled off or are showing.
pub spec fn CurrentUtterance.shown_so_far(self, screen: Screen) -> [Word] {
  @scrolled_off.map(each => each.word) + screen.lines.flat_map(guessed_words)
}

// If this is its first result, and goes on from the leftovers, they become its shown words. Returns
// them, so that those on the screen can be made provisional.
pub fn CurrentUtterance.carry_over(
  edit self,
  heard: [Word],
  screen: Screen,
  now: Duration,
) -> List<Placed>? {
  if @leftovers.words.is_empty() or @leftovers.are_undecided_by(heard) { return none }
  offered = replace(edit @leftovers, Leftovers.empty())
  if not offered.are_carried_over_by(heard, now, screen.first_unwiped()) { return none }

  @scrolled_off = offered.words.filter(each => each.line < screen.scrolled)
  @last_guess = Keys(keys_of(offered.words)).into_words()
  if first_boundary(@last_guess, Keys.of(heard).words()) is some(made) { @boundaries.push(made) }
  offered.words
}

// Aligns a result with the words so far. If a partial result's reply is taken for a repair that
// will be held back, this also returns what that reply would be as speech.
pub fn CurrentUtterance.compare(
  self,
  heard: [Word],
  waiting: [Waiting],
  screen: Screen,
  is_final: Bool,
) -> (Revision, AsSpeech?) {
  proved require every each in @scrolled_off { each.line < screen.scrolled }
  claim stand_for(result.0.slots, screen) and same_words_agree(result.0.slots)
  claim if only_adds(heard, @shown_so_far(screen), waiting) {
    are_all_new(result.0.upcoming, heard[@shown_so_far(screen).size..])
  }

  (placed, first_line) = (placed_words(@scrolled_off, screen), screen.first_unwiped())
  revised = Revision(placed, waiting, heard, @last_guess, @recounted_boundaries(), first_line)
  found = reply.find(revised.slots) else return (revised, none)

  is_shown = found.is_shown(repair(screen, revised, is_final))
  role = reply.role(is_final, is_shown, @is_cut_short_by(revised))
  if role is :repair { return (revised, none) }

  with_reply = found.added_to(@recounted_boundaries(), revised)
  speaking = Revision(placed, waiting, heard, @last_guess, with_reply, first_line)
  if role is :speech { (speaking, none) } else { (revised, reply.as_speech(revised, speaking)) }
}

fn CurrentUtterance.is_cut_short_by(self, revised: Revision) -> Bool {
  @last_guess.strip_prefix(revised.word_keys) is some(cut_off) and not cut_off.is_empty()
}

// A boundary that's further back than the recent words has enough words after it to go by, and is
// forgotten.
fn CurrentUtterance.recounted_boundaries(self) -> List<Boundary> {
  Recount { recent_start, added } = @recount else return @boundaries
  @boundaries.filter_map(each => {
    if each.end <= recent_start { return none }
    Boundary { ..each, start: max(each.start + added, 0), end: each.end + added }
  })
}

// Remembers a partial result, for the next one to be compared with.
pub fn CurrentUtterance.follow(edit self, take revised: Revision) {
  @revise_scrolled_off(revised)
  @boundaries = take revised.boundaries
  @last_guess = take revised.word_keys
}

// Makes all but the recent words that have scrolled off read as this revision has them. Otherwise
// each repair that came too late would be found again in every later result, and a long utterance
// would get slower and slower to align.
fn CurrentUtterance.revise_scrolled_off(edit self, revised: Revision) {
  claim every each in @scrolled_off {
    any earlier in old @scrolled_off { each.line == earlier.line }
  }

  gone = if @scrolled_off.last() is some(last) {
    revised.words_before_line(last.line + 1)
  } else {
    0
  }

  recent_start = gone - recent_words
  older = revised.slots[..revised.shown_words.end_of(max(recent_start, 0))]

  // The two versions can only be joined at a word that they agree on.
  agreed = older[..(older.find_last_where(slot => slot.keeps_word()) else -1) + 1]
  var updated = List<Placed>(), passed = 0
  for slot in agreed {
    if slot.heard is some(word) {
      updated.push(Placed { word, line: @scrolled_off[passed].line })
    }

    if slot.shown is not none { passed += 1 }
  }

  updated.extend(@scrolled_off[passed..])
  @scrolled_off = updated
  added = agreed.count(slot => slot.hears_word()) - agreed.count(slot => slot.shows_word())
  @recount = Recount { recent_start, added }
}

// Takes other boundaries for the last partial result, once its held change is shown or abandoned.
pub fn CurrentUtterance.replace_boundaries(edit self, take boundaries: List<Boundary>) {
  @boundaries = boundaries
}

pub fn CurrentUtterance.see_off(edit self, line: Line) {
  @scrolled_off.append(provisional_words(line))
}
