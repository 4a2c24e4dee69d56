// Punctuation that stands alone, as French has before "?" and "!".

import ./helpers { Run, script, showing, after_final }

test "the words that are added before a question mark are shown after a wipe" {
  var run = Run {}
  mark = each("?", "!", "…", "? »")
  run.partial(0s, "Tu viens {mark}")
  _ = run.wipe(3s)
  run.partial(3.5s, "Tu viens demain {mark}")
  expect run.screen_at(3.7s) == ""
  expect run.view_at(3.8s).lines[0].text() == "demain {mark}"
  run.partial(4s, "Tu viens demain soir {mark}")
  expect run.view_at(4.3s).lines[0].text() == "demain soir {mark}"
  expect run.final_result(5s, "Tu viens demain soir avec nous {mark}")
    == "demain soir avec nous {mark}"
}

test "they're held back and counted like any new speech" {
  var run = Run {}
  added = "demain soir avec nous chez mes parents pour le repas".words().list()
  run.partial(0s, "Tu viens ?")
  for tenths in 5..=26 {
    now = tenths * 0.1s
    (said, due) = ((tenths - 3) / 2, max((tenths - 6) / 2, 0))
    if tenths % 2 == 1 and said <= added.size {
      run.partial(now, "Tu viens {added[..said].join(" ")} ?")
    }

    view = run.view_at(now)
    shown = view.lines.flat_map(line => line.words).map(each => each.word.text)
    expect shown.filter(text => text != "?").join(" ") == "Tu viens {added[..due].join(" ")}".trim()
    expect view.lag == if due < added.size { now - 0.5s - due * 0.2s } else { 0s }
  }
}

test "such a mark isn't a missing word, and isn't put into a frozen line for its own sake" {
  (rest, expected) = each<(Text, Text)>(
    ("dans cette émission", "bonjour à tous et bienvenue dans / cette émission."),
    ("ensemble", "bonjour à tous et bienvenue / ensemble."),
  )

  var captioner = showing("bonjour à tous et bienvenue {rest}", line_width: 32)
  expect after_final(edit captioner, "Bonjour à tous ! Et bienvenue {rest}.", 1s) == expected
}

test "nor does it take the place of a word that's carried over" {
  var captioner = showing("bonjour à tous nous allons parler du budget", line_width: 32)
  _ = after_final(edit captioner, "Bonjour à tous !", 1s)
  expect after_final(edit captioner, "Nous allons parler du budget.", 2s)
    == "bonjour à tous nous allons / parler du budget."
}
