// Splits a new result into its version of the words that have been shown, and the words to come.

import ./punctuation { Keys, with_punctuation }
import ./queue { Upcoming, Waiting }
import ./reordering { Reordering, reorderings }
import ./rewriting { Rewriting, align_rewritten }
import ./slots { Placed, Slot, placed_on, same_words_agree, shown_on }
import ./words { Word }

pub data Revision {
  slots: List<Slot> = [],
  upcoming: List<Upcoming> = [],
  // The key of each of the result's words, without the punctuation that stands alone.
  keys: List<Text> = [],
  // The utterance's rewritings so far, with any that this result makes.
  rewritings: List<Rewriting> = [],
  // The words that the result has only moved later.
  moved_later: List<Reordering> = [],
  // The words in this many of the first slots left so long ago that they can't have moved.
  distant_slots: Size = 0,
}

// A result starts with the words that have been shown and those that are waiting, just as they are.
pub spec fn only_adds(heard: [Word], shown: [Word], waiting: [Waiting]) -> Bool {
  (shown + waiting.map(each => each.shown.word)).is_prefix_of(heard)
    and every each in waiting { not each.is_reordered }
}

// These are all of the words, and none is taken for one that has been shown.
pub spec fn are_all_new(upcoming: [Upcoming], words: [Word]) -> Bool {
  upcoming.map(each => each.word) == words and every each in upcoming { each.moved_from is none }
}

pub fn word_count(placed: [Placed]) -> Size { placed.count(each => not each.word.is_punctuation()) }

// The waiting words are aligned too. They keep their times that way, and they help to tell where
// the words that are showing end. `previous` is the `keys` of the result that this one replaces.
// The lines before `first_line` have left or been wiped.
pub fn Revision.new(
  placed: [Placed],
  waiting: [Waiting],
  heard: [Word],
  previous: [Text] = [],
  take rewritings: List<Rewriting> = [],
  first_line: Int = 0,
) -> Revision {
  claim every line: Int { shown_on(result.slots, line) == placed_on(placed, line) }
  claim same_words_agree(result.slots)
  spec is_longer = only_adds(heard, placed.map(each => each.word), waiting)
  claim if is_longer { are_all_new(result.upcoming, heard[placed.size..]) }

  known = Keys(placed.map(each => each.word.key()) + waiting.map(each => each.shown.word.key()))
  keys = Keys.of(heard)
  prove if is_longer { known.all.is_prefix_of(keys.all) }
  shown_words = known.words_before(placed.size)
  word_steps = align_rewritten(known.words(), shown_words, keys.words(), previous, edit rewritings)
  steps = with_punctuation(word_steps, known, keys)

  var revision = Revision { rewritings }, known_done = 0, heard_done = 0
  for at, step in steps {
    invariant if is_longer {
      known_done == at
        and heard_done == at
        and are_all_new(revision.upcoming, heard[placed.size..max(at, placed.size)])
    }

    invariant known_done == steps[..at].count(each => each is not :inserted)
    invariant every line: Int {
      shown_on(revision.slots, line) == placed_on(placed[..min(known_done, placed.size)], line)
    }

    has_known = step is not :inserted
    word = if step is :removed { none } else { some(heard[heard_done]) }

    if placed.get(known_done) is some(place) {
      shown = if has_known { some(place.word) } else { none }
      is_same_word =
        has_known and word is not none and known.all[known_done] == keys.all[heard_done]
      is_punctuation = if has_known {
        place.word.is_punctuation()
      } else {
        heard[heard_done].is_punctuation()
      }

      // An inserted word belongs with the word after it, and punctuation with the one before.
      line = if is_punctuation and not has_known {
        revision.slots.last()?.line else place.line
      } else {
        place.line
      }

      revision.slots.push(Slot { line, shown, heard: word, is_same_word, is_punctuation })
    } else if word is some(unshown) {
      earlier = if has_known { some(waiting[known_done - placed.size]) } else { none }
      revision.upcoming.push(Upcoming { word: unshown, earlier })
    }

    if has_known { known_done += 1 }
    if word is not none { heard_done += 1 }
  }

  for word in heard[heard_done..] { revision.upcoming.push(Upcoming { word }) }
  distant = count_distant(revision.slots, first_line)
  moves = reorderings(steps, known.all, keys.all, previous).filter(move => move.step >= distant)
  revision.distant_slots = distant
  revision.note_reordered(moves, waiting, keys.all)
  revision.moved_later = moves
  revision.keys = keys.into_words()
  revision
}

// How many slots there are up to the last word that has more than `recent_words` later ones gone.
fn count_distant(slots: [Slot], first_line: Int) -> Size {
  var later = 0
  for at, slot in reverse slots {
    if slot.line >= first_line or not slot.shows_word() { continue }
    if later > recent_words { return at + 1 }
    later += 1
  }

  0
}

// Tells each upcoming word that has moved out of a slot which one that was.
fn Revision.note_reordered(edit self, moves: [Reordering], waiting: [Waiting], keys: [Text]) {
  claim @slots == old @slots
  claim if moves.is_empty() and (every each in waiting { not each.is_reordered }) {
    @upcoming == old @upcoming
  }

  first = keys.size - @upcoming.size
  for move in moves {
    if move.step < @slots.size and move.to >= first {
      @upcoming[move.to - first].moved_from = move.step
    }
  }

  // A word that was already waiting to move is known twice, so the alignment may keep it.
  for each in waiting {
    if not each.is_reordered { continue }
    key = each.shown.word.key()
    at = keys[first..].find(key) else continue
    from = @slots.find_last_where(slot => not slot.is_same_word and slot.shown?.key() == key)
    @upcoming[at].moved_from = if (from else 0) < @distant_slots { none } else { from }
  }
}

// How many slots there are up to the last one that the new result has a word for.
pub fn Revision.heard_slots(self) -> Size {
  if @slots.find_last_where(slot => slot.heard is not none) is some(at) { at + 1 } else { 0 }
}

// Whether the result keeps a word that's shown as one speaker's, and gives it to the other.
pub fn Revision.relabels(self, from: Str, to: Str) -> Bool {
  @slots.any(
    slot => slot.keeps_word() and slot.shown?.speaker == from and slot.heard?.speaker == to
  )
}

// How many of the words that scrolled off last are remembered as the viewer saw them. They keep the
// alignment's bearings if a partial result drops them for a moment.
const recent_words = 16

// Returns the words that have scrolled off, with all but the recent ones as this revision has them.
// Otherwise each repair that came too late would be found again in every later result, and a
// long utterance would get slower and slower to align.
pub fn Revision.update_scrolled_off(self, scrolled_off: [Placed]) -> List<Placed> {
  claim every each in result {
    any earlier in scrolled_off { each.line == earlier.line }
  }

  var updated = List<Placed>(), passed = 0, words_left = word_count(scrolled_off)

  // The two versions can only be joined at a word that they agree on.
  var agreed_size = 0, agreed_passed = 0
  for slot in @slots {
    if words_left <= recent_words { break }
    if slot.heard is some(word) {
      updated.push(Placed { word, line: scrolled_off[passed].line })
    }

    if slot.shown is not none { passed += 1 }
    if slot.shows_word() { words_left -= 1 }
    if slot.keeps_word() { (agreed_size, agreed_passed) = (updated.size, passed) }
  }

  updated.truncate(agreed_size)
  updated.extend(scrolled_off[agreed_passed..])
  updated
}

// Counts the rewritings' places anew, once `update_scrolled_off` has turned `before` words into
// `after`. One that's further back than the recent words has enough words after it to go by.
pub fn after_scrolling(rewritings: [Rewriting], before: Size, after: Size) -> List<Rewriting> {
  rewritings.filter_map(each => {
    if each.end <= before - recent_words { return none }
    Rewriting { ..each, start: max(each.start + after - before, 0), end: each.end + after - before }
  })
}

// The rewritings, with their places counted among the words that these repaired slots show. One is
// over once its words have been repaired, since the screen then has nothing that it replaced.
pub fn Revision.rewritings_in(self, repaired: [Slot]) -> List<Rewriting> {
  if @rewritings.is_empty() { return [] }

  // After each word that was shown, how many are shown now, and how many slots have been passed.
  var ends: List<Size> = [0], slot_ends: List<Size> = [0], shown = 0
  for at, slot in @slots {
    if repaired[at].shows_word() { shown += 1 }
    if not slot.shows_word() { continue }
    ends.push(shown)
    slot_ends.push(at + 1)
  }

  @rewritings.filter_map(each => {
    own = repaired[slot_ends[each.start]..slot_ends[each.end]]
    changed = own.filter(slot => not slot.is_same_word and not slot.is_punctuation)
    if not changed.is_empty() and changed.all(slot => slot.shown == slot.heard) { return none }
    Rewriting { ..each, start: ends[each.start], end: ends[each.end] }
  })
}
