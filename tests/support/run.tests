// Drives the examples, which give their results and their screens as text.

import captions { Captioner, FrozenCorrections, Settings, View, Word }

// Reads a text such as "hello Ben: hi there" as words that are one unit wide for each character.
// Ana speaks until a word that ends in a colon names someone else.
pub fn script(text: Str) -> List<Word> {
  var speaker = "Ana", heard = List<Word>()
  for part in text.words() {
    if part.strip_suffix(":") is some(name) {
      speaker = name
    } else {
      heard.push(Word { text: part, width: part.char_count(), speaker })
    }
  }

  heard
}

// Writes a view with a slash between its lines, and with the speaker of each that isn't Ana's.
// A provisional word starts with ~ and an outdated one with #. A line that words are missing
// from ends in ^, and a correction starts with ».
pub fn drawn(view: View) -> Text {
  lines = view.lines.map(line => {
    words = line.words.map(shown => match shown.status {
      :provisional => "~{shown.word.text}"
      :confirmed => shown.word.text
      :outdated => "#{shown.word.text}"
    })

    text = words.join(" ") + (if line.has_missing_words { " ^" } else { "" })
    named = if line.speaker() == "Ana" { text } else { "{line.speaker()}: {text}" }
    if line.is_correction { "» {named}" } else { named }
  })

  lines.join(" / ")
}

// A captioner that an example drives. Its timer lets time pass every 0.1s, and a call that the
// example names takes the timer's place at that time.
pub data Run {
  captioner: Captioner,
  has_timer: Bool = true,
  // The latest time so far, and what the last call returned.
  now: Duration = 0s,
  view: View = View { lines: [], lag: 0s, waiting_words: 0 },
}

pub const standard = Settings { line_width: 32 }
pub const sending = Settings { ..standard, correction_time_limit: 10s }

pub fn Run.new(settings: Settings = standard) -> Run { Run { captioner: Captioner(settings) } }

// No time passes in this one but by the example's own calls.
pub fn untimed(settings: Settings) -> Run { Run { ..Run(settings), has_timer: false } }

// An untimed run that has been showing this partial result since 1s.
pub fn showing(
  text: Str,
  line_width: Int = 40,
  frozen_corrections: FrozenCorrections = :wording,
) -> Run {
  var run = untimed(Settings { line_width, frozen_corrections })
  run.partial(0s, text)
  run.screen_at(1s)
  run
}

// Each of these four calls returns the screen, as `drawn` writes it.
pub fn Run.partial(edit self, time: Duration, text: Str) -> ignorable Text {
  @run_timer_until(time)
  @keep(@captioner.add_partial(script(text), time))
}

pub fn Run.final_result(edit self, time: Duration, text: Str) -> ignorable Text {
  @run_timer_until(time)
  @keep(@captioner.add_final(script(text), time))
}

pub fn Run.wipe(edit self, time: Duration) -> ignorable Text {
  @run_timer_until(time)
  @keep(@captioner.wipe(time))
}

pub fn Run.screen_at(edit self, time: Duration) -> ignorable Text {
  @run_timer_until(time)
  @keep(@captioner.advance(time))
}

pub fn Run.view_at(edit self, time: Duration) -> View {
  @screen_at(time)
  @view
}

pub fn Run.second_line_at(edit self, time: Duration) -> Text { @view_at(time).lines[1].text() }

fn Run.run_timer_until(edit self, time: Duration) {
  while @has_timer and @now + 0.1s < time {
    @now += 0.1s
    @view = @captioner.advance(@now)
  }

  @now = max(@now, time)
}

fn Run.keep(edit self, take view: View) -> Text {
  @view = view
  drawn(@view)
}

// The screen after a guess that's showing has been settled as this final result.
pub fn settled(line_width: Int, guess: Text, final_result: Text) -> Text {
  var run = showing(guess, line_width)
  run.final_result(1s, final_result)
}
