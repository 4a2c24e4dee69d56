// The words that have been heard and aren't showing yet, and when each may be shown.

import ./outbox { Outbox, Sent }
import ./rules { bare }
import ./settings { Settings }
import ./slots { SlotIndex }
import ./words { ShownWord, Word }

pub data Waiting {
  shown: ShownWord,
  // When the recognizer first put a word in this place.
  heard_at: Duration,
  // When the recognizer last changed its mind about it, or none if it needn't be held back.
  guessed_at: Duration? = none,
  // Whether it's waiting to move along the open line, where it may still be showing.
  is_reordered: Bool = false,
  // The corrections whose numbers are below this one are shown before it.
  corrections_before: Size = 0,
}

// A word that comes after those that have been shown.
pub data Upcoming {
  word: Word,
  // The word that was waiting in its place.
  earlier: Waiting? = none,
  // The slot that it was shown in, if the recognizer has only reordered it.
  moved_from: SlotIndex? = none,
}

pub type Queue {
  pub readonly settings: Settings,
  // The speech. The words of finished utterances come first, and then the provisional ones.
  items: Deque<Waiting> = Deque(),
  pub outbox: Outbox = Outbox(),
}

pub fn Queue.new(settings: Settings) -> Queue { Queue { settings } }

pub fn Queue.size(self) -> Size { @items.size + @outbox.waiting_words }

pub fn Queue.has_speech(self) -> Bool { not @items.is_empty() }

pub spec fn Queue.waiting(self) -> [Waiting] { @items.items() }

pub spec fn Queue.words(self) -> [ShownWord] { @waiting().map(each => each.shown) }

// The waiting words of the current utterance.
pub spec fn Queue.provisional(self) -> [Waiting] {
  last_final = @waiting().find_last_where(each => each.shown.status is not :provisional)
  @waiting()[(last_final else -1) + 1..]
}

// The first correction, once the speech that came before it has been shown.
pub fn Queue.due_correction(self) -> read Sent? {
  sent = try @outbox.first()
  if @items.first() is some(next) and next.corrections_before <= sent.number { return none }
  sent
}

// When the next word was heard, if any is waiting.
pub fn Queue.waiting_since(self) -> Duration? {
  if @due_correction() is some(sent) { sent.heard_at } else { @items.first()?.heard_at }
}

pub fn Queue.lag(self, now: Duration) -> Duration { now - (@waiting_since() else now) }

// Whether the next word has been held back for as long as any word may be.
pub fn Queue.is_overdue(self, now: Duration) -> Bool {
  @size() > 0 and @lag(now) >= @settings.max_hold_time
}

// The next word of speech, unless it's still being held back or a correction comes first.
pub fn Queue.next_due(self, now: Duration) -> ShownWord? {
  claim if result is some(word) { @words().first() == word }

  if @due_correction() is not none { return none }
  next = try @items.first()
  is_steady = next.guessed_at is not some(time) or now - time >= @settings.hold_time
  if is_steady or @is_overdue(now) { next.shown } else { none }
}

pub fn Queue.remove_next(edit self) { @items.pop_front() }

// Takes back words that a repair pushed off the open line. They're due again at once.
pub fn Queue.put_back(edit self, words: [ShownWord], now: Duration) {
  claim @words() == words + (old self).words()

  heard_at = @items.first()?.heard_at else now
  for shown in reverse words { @items.push_front(Waiting { shown, heard_at }) }
}

// Removes the words of the last partial result, and returns them in order.
pub fn Queue.take_provisional(edit self) -> List<Waiting> {
  claim @waiting() + result == (old self).waiting() and result == (old self).provisional()

  var taken = List<Waiting>()
  while @items.last() is some(last) and last.shown.status is :provisional {
    taken.push(@items.remove(@items.size - 1))
  }

  taken.reverse()
  taken
}

pub fn Queue.add(edit self, upcoming: [Upcoming], is_final: Bool, now: Duration) {
  claim bare(@words()) == bare((old self).words()) + upcoming.map(each => each.word)

  var batch = upcoming.map(each => to_waiting(each, is_final, now))

  // A word that's inserted before an older one takes on its age. Otherwise each insertion would
  // hide the lag, and could keep the older word back past max_hold_time.
  for i in reverse 1..batch.size {
    batch[i - 1].heard_at = min(batch[i - 1].heard_at, batch[i].heard_at)

    // Punctuation that stands alone is held back with the word before it, and no longer.
    if batch[i].shown.word.is_punctuation() { batch[i].guessed_at = none }
  }

  for item in take batch {
    @items.push_back(Waiting { ..item, corrections_before: @outbox.sent_count })
  }
}

fn to_waiting(upcoming: Upcoming, is_final: Bool, now: Duration) -> Waiting {
  word = upcoming.word
  heard_at = upcoming.earlier?.heard_at else now
  if is_final {
    return Waiting { shown: ShownWord { word, status: :confirmed }, heard_at }
  }

  shown = ShownWord { word, status: :provisional }
  is_reordered = upcoming.moved_from is not none
  if upcoming.earlier is some(earlier) and word.says_the_same_as(earlier.shown.word) {
    Waiting { ..earlier, shown, is_reordered }
  } else {
    Waiting { shown, heard_at, guessed_at: now, is_reordered }
  }
}
