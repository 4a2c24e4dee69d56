// The corrections that have been sent, and aren't wholly showing yet.

import ./words { ShownWord, Word }

pub data Sent {
  // Corrections are numbered from 0 as they're sent.
  number: Size,
  words: List<ShownWord>,
  // When its final result arrived.
  heard_at: Duration,
  // How many of its words have been shown.
  shown: Size = 0,
}

pub fn Sent.rest(self) -> [ShownWord] { @words[@shown..] }

pub type Outbox {
  items: Deque<Sent> = Deque(),
  pub readonly sent_count: Size = 0,
  pub readonly waiting_words: Size = 0,
  pub readonly given_up: Size = 0,
}

pub fn Outbox.new() -> Outbox { Outbox {} }

pub fn Outbox.first(self) -> read Sent? { @items.first() }

pub fn Outbox.send(edit self, words: [Word], now: Duration) {
  require not words.is_empty()

  confirmed = words.map(word => ShownWord { word, status: :confirmed })
  @items.push_back(Sent { number: @sent_count, words: confirmed, heard_at: now })
  @sent_count += 1
  @waiting_words += words.size
}

// Notes that this many more of the first correction's words are showing.
pub fn Outbox.remove_words(edit self, count: Size) {
  @waiting_words -= count
  @items[0].shown += count
  if @items[0].rest().is_empty() { @items.pop_front() }
}

// Drops the corrections that haven't begun to show, and have waited for longer than the limit.
pub fn Outbox.give_up(edit self, limit: Duration, now: Duration) {
  // Only the first can have begun, and the others follow from the oldest to the newest.
  oldest = if @items.first() is some(first) and first.shown > 0 { 1 } else { 0 }
  while @items.get(oldest) is some(sent) and now - sent.heard_at > limit {
    @waiting_words -= @items.remove(oldest).words.size
    @given_up += 1
  }
}
