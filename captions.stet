// Turns a speech recognizer's changing guesses into caption lines that hold still.
//
// Every call takes the time as a Duration since the captions began. The package reads no clock, so
// it works the same on a live stream and on a recording.

pub module

import ./core/corrections
import ./core/queue { Queue }
import ./core/revision { Placed, Revision }
import ./core/screen { Screen }
import ./core/settings
import ./core/words

pub type Settings = settings.Settings
pub type LineCount = settings.LineCount
pub type ReadingTime = settings.ReadingTime
pub type Delay = settings.Delay
pub type Word = words.Word
pub type Width = words.Width
pub type Status = words.Status
pub type ShownWord = words.ShownWord
pub type Line = screen.Line

// What to draw, until the next call.
pub data View {
  // From top to bottom.
  lines: List<Line>,
  // How long ago the first word that isn't showing yet was heard, or 0s if there's none.
  lag: Duration,
  waiting_words: Size,
}

// One final result, and when it arrived.
pub data Utterance { words: List<Word>, received_at: Duration }

// A call's time was before an earlier call's, or was negative. The call changed nothing.
pub data TimeWentBack { now: Duration, latest: Duration }

TimeWentBack is Shown {
  fn text(self) -> Text { "the time went back from {@latest} to {@now}" }
}

pub type Captioner {
  // Every final result, exactly as it was given.
  pub readonly transcript: List<Utterance> = [],
  screen: Screen,
  queue: Queue,
  // The current utterance's words that have left the screen, so that they aren't shown again.
  scrolled_off: List<Placed> = [],
  now: Duration = 0s,
}

// Splits a text at its white space, and asks `measure` for the width of each word.
pub fn split_words(speaker: Str, text: Str, measure: fn(Str) -> Int) -> List<Word> {
  words.split(speaker, text, measure)
}

pub fn Captioner.new(options: Settings) -> Captioner {
  Captioner { screen: Screen(options), queue: Queue(options) }
}

// Takes the recognizer's latest guess at the whole of the current utterance.
pub fn Captioner.add_partial(edit self, heard: [Word], now: Duration) -> View fails TimeWentBack {
  @set_time(now)
  revised = @compare(heard)
  @queue.add(revised.upcoming, is_final: false, now: now)
  @show_due_words()
  @view()
}

// Takes the final result for the current utterance, and saves it in the transcript. The next result
// starts a new utterance.
pub fn Captioner.add_final(edit self, heard: [Word], now: Duration) -> View fails TimeWentBack {
  @set_time(now)
  @transcript.push(Utterance { words: copy heard, received_at: now })

  revised = @compare(heard)
  for row in 0..@screen.lines.size {
    @screen.rewrite(row, corrections.settled_words(@screen.lines[row], revised.slots), now)
  }

  @scrolled_off.clear()
  @queue.add(revised.upcoming, is_final: true, now: now)
  @show_due_words()
  @view()
}

// Lets time pass. Words only appear and lines only scroll during a call, so call this on a timer.
pub fn Captioner.advance(edit self, now: Duration) -> View fails TimeWentBack {
  @set_time(now)
  @show_due_words()
  @view()
}

// The transcript as text, with a line such as "Ana: Hello there." for each speaker's turn.
pub fn Captioner.transcript_text(self) -> Text {
  var text = ""
  spoken = @transcript.flat_map(utterance => utterance.words)
  for turn in spoken.chunks_by(word => word.speaker) {
    if not turn[0].speaker.is_empty() { text.add("{turn[0].speaker}: ") }
    text.add("{turn.map(word => word.text).join(" ")}\n")
  }

  text
}

fn Captioner.set_time(edit self, now: Duration) fails TimeWentBack {
  if now < @now { fail TimeWentBack { now, latest: @now } }
  @now = now
}

// Aligns a result with the current utterance, whose waiting words it takes out of the queue.
fn Captioner.compare(edit self, heard: [Word]) -> Revision {
  placed = @scrolled_off + @screen.lines.flat_map(revision.provisional_words)
  Revision(placed, @queue.take_provisional(), heard)
}

fn Captioner.show_due_words(edit self) {
  while @queue.next_due(@now) is some(word) {
    if @screen.add(word, @now) {
      @queue.remove_next()
    } else {
      line = @screen.scroll(@now) else return
      @scrolled_off.append(revision.provisional_words(line))
    }
  }
}

fn Captioner.view(self) -> View {
  View { lines: @screen.lines, lag: @queue.lag(@now), waiting_words: @queue.size() }
}
