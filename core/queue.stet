// The words that have been heard and aren't showing yet.

import ./words { ShownWord }

pub data Waiting {
  shown: ShownWord,
  // When the recognizer first put a word in this place.
  heard_at: Duration,
}

pub type Queue { items: Deque<Waiting> = Deque() }

pub fn Queue.new() -> Queue { Queue {} }

pub fn Queue.size(self) -> Size { @items.size }

// How long the next word has been waiting.
pub fn Queue.lag(self, now: Duration) -> Duration {
  if @items.first() is some(next) { now - next.heard_at } else { 0s }
}

pub fn Queue.next(self) -> ShownWord? { @items.first()?.shown }

pub fn Queue.remove_next(edit self) { @items.pop_front() }

pub fn Queue.add(edit self, take batch: List<Waiting>) {
  for item in take batch { @items.push_back(item) }
}
