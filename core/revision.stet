// Splits a new result into its version of the words that have been shown, and the words to come.

import ./align { Step }
import ./boundary { Boundary, Versions }
import ./pieces { align_at_boundaries }
import ./punctuation { Keys, WordCount, WordPlaces, with_punctuation }
import ./queue { Upcoming, Waiting }
import ./reordering { Reordering, reorderings }
import ./slots { Placed, Slot, SlotIndex, add_slot, keys_of, placed_on, same_words_agree, shown_on }
import ./words { Word }

// How many of the words that scrolled off last are remembered as the viewer saw them. They keep the
// alignment's bearings if a partial result drops them for a moment.
pub const recent_words = 16

pub data Revision {
  slots: List<Slot>,
  upcoming: List<Upcoming>,
  // Which of the slots show real words.
  shown_words: WordPlaces,
  // The keys of the result's real words.
  word_keys: List<Text> = [],
  // The utterance's boundaries so far, with any that this result makes.
  boundaries: List<Boundary>,
  // The shown words that the result has only moved later.
  moved_later: List<Move> = [],
  // The words in the slots before this one left so long ago that they can't have moved.
  distant_end: SlotIndex = 0,
}

// A word's new place has no slot if it comes after all the words that have been shown.
pub data Move { from: SlotIndex, to: SlotIndex? }

// A result starts with the words that have been shown and those that are waiting, just as they are.
pub spec fn only_adds(heard: [Word], shown: [Word], waiting: [Waiting]) -> Bool {
  (shown + waiting.map(each => each.shown.word)).is_prefix_of(heard)
    and every each in waiting { not each.is_reordered }
}

// These are all of the words, and none is taken for one that has been shown.
pub spec fn are_all_new(upcoming: [Upcoming], words: [Word]) -> Bool {
  upcoming.map(each => each.word) == words and every each in upcoming { each.moved_from is none }
}

// The waiting words are aligned too. They keep their times that way, and they help to tell where
// the words that are showing end. `previous` is the `word_keys` of the result that this one
// replaces. The lines before `first_line` have left or been wiped.
pub fn Revision.new(
  placed: [Placed],
  waiting: [Waiting],
  heard: [Word],
  previous: [Text] = [],
  take boundaries: List<Boundary> = [],
  first_line: Int = 0,
) -> Revision {
  claim every line: Int { shown_on(result.slots, line) == placed_on(placed, line) }
  claim same_words_agree(result.slots)
  spec is_longer = only_adds(heard, placed.map(each => each.word), waiting)
  claim if is_longer { are_all_new(result.upcoming, heard[placed.size..]) }

  known = Keys(keys_of(placed) + waiting.map(each => each.shown.word.key()))
  keys = Keys.of(heard)
  prove if is_longer { known.all.is_prefix_of(keys.all) }
  shown = known.words_before(placed.size)
  versions = Versions { known: known.words(), shown, heard: keys.words(), previous }
  word_steps = align_at_boundaries(versions, edit boundaries)
  moves = reorderings(word_steps, known.words(), keys.words(), previous)
  (slots, upcoming) = lay_out(with_punctuation(word_steps, known, keys), placed, waiting, heard)

  shown_words = WordPlaces.of(slots, slot => slot.shows_word())
  var revision = Revision { slots, upcoming, shown_words, boundaries }
  revision.distant_end = revision.end_of_distant_words(first_line)
  revision.note_moves(moves, keys)
  revision.note_earlier_moves(waiting, keys)
  revision.word_keys = keys.into_words()
  revision
}

// Follows the steps that align the placed and the waiting words with the heard ones. Each step up
// to the last placed word gets a slot, and the rest of the heard words are upcoming.
fn lay_out(
  steps: [Step],
  placed: [Placed],
  waiting: [Waiting],
  heard: [Word],
) -> (List<Slot>, List<Upcoming>) {
  proved require steps.count(step => step is not :inserted) == placed.size + waiting.size
  claim every line: Int { shown_on(result.0, line) == placed_on(placed, line) }
  claim same_words_agree(result.0)
  spec keeps_all = placed.size <= heard.size and every step in steps { step is :kept }
  claim if keeps_all { are_all_new(result.1, heard[placed.size..]) }

  var slots = List<Slot>(), upcoming = List<Upcoming>(), known_done = 0, heard_done = 0
  slots.reserve(placed.size)
  for at, step in steps {
    invariant if keeps_all {
      known_done == at
        and heard_done == at
        and are_all_new(upcoming, heard[placed.size..max(at, placed.size)])
    }

    invariant known_done == steps[..at].count(each => each is not :inserted)
    invariant every line: Int {
      shown_on(slots, line) == placed_on(placed[..min(known_done, placed.size)], line)
    }

    has_known = step is not :inserted
    word = if step is :removed { none } else { some(heard[heard_done]) }
    if placed.get(known_done) is some(place) {
      add_slot(edit slots, place.line, if has_known { some(place.word) } else { none }, word)
    } else if word is some(unshown) {
      earlier = if has_known { some(waiting[known_done - placed.size]) } else { none }
      upcoming.push(Upcoming { word: unshown, earlier })
    }

    if has_known { known_done += 1 }
    if step is not :removed { heard_done += 1 }
  }

  for word in heard[heard_done..] { upcoming.push(Upcoming { word }) }
  (slots, upcoming)
}

// How many real words were shown on the lines before this one.
pub fn Revision.words_before_line(self, line: Int) -> WordCount {
  @shown_words.words_before(@slots.partition_point(slot => slot.line < line))
}

// A word is distant if more than `recent_words` later ones are on the lines before `first_line`.
fn Revision.end_of_distant_words(self, first_line: Int) -> SlotIndex {
  @shown_words.end_of(max(@words_before_line(first_line) - recent_words - 1, 0))
}

// Finds the slots of the words that have moved, and tells each that's upcoming where it came from.
// `keys` are the result's.
fn Revision.note_moves(edit self, moves: [Reordering], keys: Keys) {
  claim @slots == old @slots and if moves.is_empty() { @upcoming == old @upcoming }

  if moves.is_empty() { return }
  in_slots = WordPlaces.of(@slots, slot => slot.hears_word())
  in_result = keys.places()
  first_upcoming = keys.all.size - @upcoming.size
  for move in moves {
    // A word that was only waiting has no slot.
    from = @shown_words.index_of(move.from) else continue
    if from < @distant_end { continue }

    @moved_later.push(Move { from, to: in_slots.index_of(move.to) })
    if in_result.index_of(move.to) is some(at) and at >= first_upcoming {
      @upcoming[at - first_upcoming].moved_from = from
    }
  }
}

// A word that was already waiting to move is known twice, so the alignment may keep it, and find no
// move.
fn Revision.note_earlier_moves(edit self, waiting: [Waiting], keys: Keys) {
  claim @slots == old @slots
  claim if (every each in waiting { not each.is_reordered }) { @upcoming == old @upcoming }

  for each in waiting {
    if not each.is_reordered { continue }
    key = each.shown.word.key()
    at = keys.all.last_items(@upcoming.size).find(key) else continue
    from = @slots.find_last_where(slot => not slot.is_same_word and slot.shown?.key() == key)
    @upcoming[at].moved_from = if (from else 0) < @distant_end { none } else { from }
  }
}

// Whether the result keeps a word that's shown as one speaker's, and gives it to the other.
pub fn Revision.relabels(self, from: Str, to: Str) -> Bool {
  @slots.any(
    slot => slot.keeps_word() and slot.shown?.speaker == from and slot.heard?.speaker == to
  )
}

// The boundaries, with their places counted among the words that these repaired slots show. One is
// over once its words have been repaired, since the screen then has nothing that it replaced.
pub fn Revision.boundaries_in(self, repaired: [Slot]) -> List<Boundary> {
  if @boundaries.is_empty() { return [] }

  now_shown = WordPlaces.of(repaired, slot => slot.shows_word())
  @boundaries.filter_map(each => {
    (start, end) = (@shown_words.end_of(each.start), @shown_words.end_of(each.end))
    changed = repaired[start..end].filter(slot => slot.changes_word())
    if not changed.is_empty() and changed.all(slot => slot.shown == slot.heard) { return none }
    Boundary { ..each, start: now_shown.words_before(start), end: now_shown.words_before(end) }
  })
}
