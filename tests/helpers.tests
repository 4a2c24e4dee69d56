import captions { Captioner, FrozenCorrections, Settings, View, Word }

// Reads a text such as "hello Ben: hi there" as words that are one unit wide for each character.
// Ana speaks until a word that ends in a colon names someone else.
pub fn script(text: Str) -> List<Word> {
  var speaker = "Ana", heard = List<Word>()
  for part in text.words() {
    if part.strip_suffix(":") is some(name) {
      speaker = name
    } else {
      heard.push(Word { text: part, width: part.char_count(), speaker })
    }
  }

  heard
}

// Writes a view with a slash between its lines, and with the speaker of each that isn't Ana's.
// A provisional word is marked with ~ and an outdated one with #. A line that words are missing
// from ends in ^, and a correction starts with ».
pub fn drawn(view: View) -> Text {
  lines = view.lines.map(line => {
    marked = line.words.map(shown => match shown.status {
      :provisional => "~{shown.word.text}"
      :confirmed => shown.word.text
      :outdated => "#{shown.word.text}"
    })

    text = marked.join(" ") + (if line.has_missing_words { " ^" } else { "" })
    named = if line.speaker() == "Ana" { text } else { "{line.speaker()}: {text}" }
    if line.is_correction { "» {named}" } else { named }
  })

  lines.join(" / ")
}

pub fn after_partial(edit captioner: Captioner, text: Str, now: Duration) -> Text {
  drawn(captioner.add_partial(script(text), now))
}

pub fn after_final(edit captioner: Captioner, text: Str, now: Duration) -> Text {
  drawn(captioner.add_final(script(text), now))
}

pub fn after_waiting(edit captioner: Captioner, now: Duration) -> Text {
  drawn(captioner.advance(now))
}

// A captioner that has been showing this partial result since 1s.
pub fn showing(
  text: Str,
  line_width: Int = 40,
  frozen_corrections: FrozenCorrections = :wording,
) -> Captioner {
  var captioner = Captioner(Settings { line_width, frozen_corrections })
  _ = after_partial(edit captioner, text, 0s)
  _ = after_waiting(edit captioner, 1s)
  captioner
}

// A captioner with the default settings, and a timer that lets time pass every 0.1s.
pub data Run { captioner: Captioner = Captioner(Settings { line_width: 32 }), now: Duration = 0s }

pub fn Run.view_at(edit self, time: Duration) -> View {
  while @now < time {
    @now += 0.1s
    _ = @captioner.advance(@now)
  }

  @captioner.advance(time)
}

pub fn Run.screen_at(edit self, time: Duration) -> Text { drawn(@view_at(time)) }

pub fn Run.second_line_at(edit self, time: Duration) -> Text { @view_at(time).lines[1].text() }

pub fn Run.partial(edit self, time: Duration, text: Str) {
  _ = @view_at(time)
  _ = @captioner.add_partial(script(text), time)
}

pub fn Run.final_result(edit self, time: Duration, text: Str) -> Text {
  _ = @view_at(time)
  drawn(@captioner.add_final(script(text), time))
}

// The wipe takes the place of the timer's call at that time.
pub fn Run.wipe(edit self, time: Duration) -> View {
  if @now < time { _ = @view_at(time - 0.1s) }
  @now = time
  @captioner.wipe(time)
}
