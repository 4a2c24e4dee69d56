// The corrections that have been sent, and aren't wholly showing yet.

import ./rules { are_confirmed }
import ./words { ShownWord, Word }

pub data Sent {
  // Corrections are numbered from 0 as they're sent.
  number: Size,
  words: List<ShownWord>,
  // When its final result arrived.
  heard_at: Duration,
  // How many of its words have been shown.
  shown: Size = 0,
}

pub fn Sent.rest(self) -> [ShownWord] { @words[@shown..] }

pub type Outbox {
  items: Deque<Sent> = Deque(),
  pub readonly sent_count: Size = 0,
  pub readonly waiting_words: Size = 0,
  pub readonly given_up: Size = 0,
}
  claim every sent in @items.items() { sent.shown < sent.words.size and are_confirmed(sent.words) }
  claim @waiting_words == @items.items().sum(sent => sent.words.size - sent.shown)
  // Only the first can have begun, and they run from the oldest to the newest.
  claim every at, sent in @items.items() { at == 0 or sent.shown == 0 }
  claim every at, sent in @items.items() {
    every later in at..@items.size { sent.heard_at <= @items.items()[later].heard_at }
  }

pub fn Outbox.new() -> Outbox { Outbox {} }

pub spec fn Outbox.waiting(self) -> [Sent] { @items.items() }

pub fn Outbox.first(self) -> read Sent? { @items.first() }

pub fn Outbox.send(edit self, words: [Word], now: Duration) {
  require not words.is_empty() and (@items.last()?.heard_at else now) <= now

  confirmed = words.map(word => ShownWord { word, status: :confirmed })
  @items.push_back(Sent { number: @sent_count, words: confirmed, heard_at: now })
  @sent_count += 1
  @waiting_words += words.size
}

// Notes that this many more of the first correction's words are showing.
pub fn Outbox.remove_words(edit self, count: Size) {
  proved require @first() is some(sent) and sent.shown + count <= sent.words.size

  @waiting_words -= count
  var sent = @items.pop_front() else panic("there is one")
  sent.shown += count
  if not sent.rest().is_empty() { @items.push_front(sent) }
}

// Drops the corrections that haven't begun to show, and have waited for longer than the limit.
pub fn Outbox.give_up(edit self, limit: Duration, now: Duration) {
  claim @waiting()
    == (old self).waiting().filter(sent => sent.shown > 0 or now - sent.heard_at <= limit)
  claim @given_up + @items.size == old @given_up + (old @items).size

  oldest = if @items.first() is some(first) and first.shown > 0 { 1 } else { 0 }
  while @items.get(oldest) is some(sent) and now - sent.heard_at > limit {
    spec before = (old self).waiting()
    spec dropped = @given_up - old @given_up

    invariant 0 <= dropped and oldest + dropped <= before.size
    invariant @waiting() == before[..oldest] + before[oldest + dropped..]
    invariant every each in before[oldest..oldest + dropped] { now - each.heard_at > limit }

    @waiting_words -= @items.remove(oldest).words.size
    @given_up += 1
  }
}
