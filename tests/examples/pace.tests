// Keeping up with a fast speaker.

import captions { Captioner, Settings, Word }

test "with the default settings, the captions keep up with 200 words a minute" {
  var captioner = Captioner(Settings { line_width: each(32, 42) }), heard = List<Word>()
  for tick in 0..1800 {
    now = tick * 100ms
    if tick % 3 == 0 {
      heard.push(Word { text: "w{tick}", width: 2 + tick % 7, speaker: "Ana" })
    }

    view = if heard.size < 20 {
      captioner.add_partial(heard, now)
    } else {
      captioner.add_final(heard, now)
    }

    if heard.size == 20 { heard.clear() }
    expect view.lag <= 1s
  }
}
