// Finds where a final result differs from its utterance as the viewer reads it, and which of its
// words would put that right.

import ./align { outcomes_of }
import ./punctuation { Keys, align_words, has_word }
import ./words { Word }

// The words from `start` up to `end`.
pub data Span { start: Size, end: Size }

pub fn Span.of(self, words: [Word]) -> [Word] { words[@start..@end] }

fn Span.is_empty(self) -> Bool { @start == @end }

// A place where words were replaced, inserted or dropped. One of the spans may be empty.
type Mistake { seen: Span, heard: Span }

// The words of each correction that a viewer who has read `seen` needs, in order. The last
// `leftovers` of those may start the next utterance, so none can stand for a word of this one too.
pub fn corrections_for(
  seen: [Word],
  heard: [Word],
  leftovers: Size,
  minor_keys: Set<Text>,
) -> List<Span> {
  var spans = List<Span>()
  for mistake in find(seen, heard, leftovers) {
    // The result has only stopped short of these words.
    if not has_word(heard[mistake.heard.start..]) { continue }

    differing = Keys.of(mistake.seen.of(seen) + mistake.heard.of(heard))
    if differing.words().all(key => minor_keys.has(key)) { continue }

    span = mistake.with_neighbors(seen, heard)
    if span.is_empty() { continue }
    if edit spans.last() is some(last) and last.end >= span.start {
      last.end = span.end
    } else {
      spans.push(span)
    }
  }

  spans
}

// Matches as many words as it can. Where there's a choice, it takes those that both start with,
// then those that both end with, and then the earliest.
fn find(seen: [Word], heard: [Word], leftovers: Size) -> List<Mistake> {
  var before = seen.map(word => word.key())
  var after = heard.map(word => word.key())
  same_start = before.common_prefix(after).size
  same_end = if leftovers > 0 {
    0
  } else {
    before[same_start..].common_suffix(after[same_start..]).size
  }

  (seen_end, heard_end) = (seen.size - same_end, heard.size - same_end)
  before.truncate(seen_end - leftovers)
  after.truncate(heard_end)

  var gaps = List<Mistake>(), seen_done = 0, heard_done = 0
  for at, outcome in outcomes_of(align_words(Keys(before), Keys(after))) {
    if not outcome.is_kept { continue }
    gaps.push(Mistake {
      seen: Span { start: seen_done, end: at },
      heard: Span { start: heard_done, end: outcome.heard_end - 1 },
    })

    (seen_done, heard_done) = (at + 1, outcome.heard_end)
  }

  gaps.push(Mistake {
    seen: Span { start: seen_done, end: seen_end },
    heard: Span { start: heard_done, end: heard_end },
  })

  gaps.filter(gap => not gap.seen.is_empty() or not gap.heard.is_empty())
}

// The result's words for this place, with the word on each side unless it's another speaker's.
fn Mistake.with_neighbors(self, seen: [Word], heard: [Word]) -> Span {
  Span { start, end } = @heard
  takes_before = heard.get(start - 1) is some(word) and @is_spoken_by(word, start, seen, heard)
  takes_after = heard.get(end) is some(word) and @is_spoken_by(word, end - 1, seen, heard)
  Span {
    start: if takes_before { start - 1 } else { start },
    end: if takes_after { end + 1 } else { end },
  }
}

// Whether a neighbor's speaker also said the result's word at `edge`, or else the dropped words.
fn Mistake.is_spoken_by(self, neighbor: Word, edge: Int, seen: [Word], heard: [Word]) -> Bool {
  if not @heard.is_empty() { return neighbor.speaker == heard[edge].speaker }
  @seen.of(seen).any(dropped => @settled_speaker(dropped, seen, heard) == neighbor.speaker)
}

// A dropped word has no label in the result. It keeps its own, unless all the neighbors that were
// shown under that one have been given another.
fn Mistake.settled_speaker(self, dropped: Word, seen: [Word], heard: [Word]) -> Text {
  sides = [(@seen.start - 1, @heard.start - 1), (@seen.end, @heard.end)]
  if sides.any(((_, at)) => heard.get(at)?.speaker == dropped.speaker) { return dropped.speaker }
  for (seen_at, heard_at) in sides {
    if seen.get(seen_at)?.speaker == dropped.speaker { return heard[heard_at].speaker }
  }

  dropped.speaker
}
