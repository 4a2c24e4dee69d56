// Plays a recorded recognizer session, and prints the captions each time that they change.

import captions { Captioner, Line, Settings, View }
import unicode

type Result { at: Duration, speaker: Text, text: Text, is_final: Bool }

fn guess(at: Duration, speaker: Str, text: Str) -> Result {
  Result { at, speaker, text, is_final: false }
}

fn settle(at: Duration, speaker: Str, text: Str) -> Result {
  Result { at, speaker, text, is_final: true }
}

const recording: List<Result> = [
  guess(0.2s, "Ana", "it's"),
  guess(0.4s, "Ana", "it's heart"),
  guess(0.6s, "Ana", "it's hard to"),
  guess(1s, "Ana", "it's hard to wreck a"),
  guess(1.2s, "Ana", "it's hard to wreck a nice"),
  guess(1.6s, "Ana", "it's hard to recognize speech"),
  guess(2.2s, "Ana", "it's hard to recognize peach in a"),
  guess(2.4s, "Ana", "it's hard to recognize speech in a noisy"),
  guess(2.8s, "Ana", "it's hard to recognize speech in a noisy room"),
  settle(3.4s, "Ana", "It's hard to recognize speech in a noisy room."),
  guess(3.8s, "Ben", "we could ask the hole"),
  guess(4.6s, "Ben", "we could ask the hole band to"),
  guess(5.4s, "Ben", "we could ask the hole band to stop playing"),
  settle(6.6s, "Ben", "We could ask the whole band to stop playing."),
  settle(6.8s, "Ana", "Good luck."),
]

// A real display might dim a provisional word, and strike out an outdated one.
fn drawn(line: Line) -> Text {
  words = line.words.map(shown => match shown.status {
    :provisional => "{shown.word.text}~"
    :confirmed => shown.word.text
    :outdated => "{shown.word.text}#"
  })

  mark = if line.has_missing_words { " […]" } else { "" }
  "{line.speaker()} | {words.join(" ")}{mark}"
}

fn print_frame(view: View, now: Duration) {
  Console.print("at {now}, {view.lag} behind")
  for line in view.lines { Console.print("  {drawn(line)}") }
}

fn main() {
  var captioner = Captioner(Settings { line_width: 30 }), on_screen = List<Text>()
  for tick in 0..160 {
    now = tick * 100ms
    view = if recording.first_where(each => each.at == now) is some(result) {
      words = captions.split_words(result.speaker, result.text, unicode.display_width)
      if result.is_final {
        captioner.add_final(words, now)
      } else {
        captioner.add_partial(words, now)
      }
    } else {
      captioner.advance(now)
    }

    frame = view.lines.map(drawn)
    if frame != on_screen { print_frame(view, now) }
    on_screen = frame
  }

  Console.print("\nTranscript:\n{captioner.transcript_text().trim_end()}")
}
