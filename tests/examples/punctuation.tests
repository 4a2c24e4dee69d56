// Punctuation that stands alone, as French has before "?" and "!".

import captions { Settings }
import ../support/run { Run, settled, showing, standard }

test "the words that are added before a question mark are shown after a wipe" {
  var run = Run()
  ending = each("?", "!", "…", "? »")
  run.partial(0s, "Tu viens {ending}")
  run.wipe(3s)
  run.partial(3.5s, "Tu viens demain {ending}")
  expect run.screen_at(3.7s) == ""
  expect run.view_at(3.8s).lines[0].text() == "demain {ending}"
  run.partial(4s, "Tu viens demain soir {ending}")
  expect run.view_at(4.3s).lines[0].text() == "demain soir {ending}"
  expect run.final_result(5s, "Tu viens demain soir avec nous {ending}")
    == "demain soir avec nous {ending}"
}

test "words added before a question mark are held back and counted like any new speech" {
  var run = Run()
  added = "demain soir avec nous chez mes parents pour le repas".words().list()
  run.partial(0s, "Tu viens ?")
  for tenths in 5..=26 {
    now = tenths * 0.1s
    (said, due) = ((tenths - 3) / 2, max((tenths - 6) / 2, 0))
    if tenths % 2 == 1 and said <= added.size {
      run.partial(now, "Tu viens {added[..said].join(" ")} ?")
    }

    view = run.view_at(now)
    shown = view.lines.flat_map(line => line.words).map(each => each.word.text)
    expect shown.filter(text => text != "?").join(" ") == "Tu viens {added[..due].join(" ")}".trim()
    expect view.lag == if due < added.size { now - 0.5s - due * 0.2s } else { 0s }
  }
}

test "punctuation isn't a missing word, and isn't put into a frozen line for its own sake" {
  (rest, expected) = each<(Text, Text)>(
    ("dans cette émission", "bonjour à tous et bienvenue dans / cette émission."),
    ("ensemble", "bonjour à tous et bienvenue / ensemble."),
  )

  var run = showing("bonjour à tous et bienvenue {rest}", line_width: 32)
  expect run.final_result(1s, "Bonjour à tous ! Et bienvenue {rest}.") == expected
}

test "punctuation is put into a frozen line that takes everything" {
  var run = Run(Settings { ..standard, frozen_corrections: :everything })
  run.partial(0s, "bonjour à tous et bienvenue ensemble")
  expect run.final_result(1s, "Bonjour à tous ! Et bienvenue ensemble.")
    == "Bonjour à tous ! Et bienvenue / ensemble."
}

test "punctuation doesn't take the place of a word that's carried over" {
  var run = showing("bonjour à tous nous allons parler du budget", line_width: 32)
  run.final_result(1s, "Bonjour à tous !")
  expect run.final_result(2s, "Nous allons parler du budget.")
    == "bonjour à tous nous allons / parler du budget."
}

test "a word in the place of wiped punctuation is new speech, even after a rewriting or a reply" {
  var run = Run()
  run.partial(0s, "à dix heures trente ?")
  run.wipe(3s)
  (guess, final_result, expected) = each<(Text, Text, Text)>(
    ("à dix heures trente ?", "à dix heures trente demain", "demain"),
    ("à 10h30 ?", "à 10h30 demain soir ?", "demain soir ?"),
    ("à dix heures trente ?", "à 10h30 ? Ben: Oui ?", "Ben: Oui ?"),
  )

  run.partial(3.5s, guess)
  expect run.final_result(4s, final_result) == expected
}

// A frozen line's punctuation changes along with its words, unless that would move it.
test settled {
  16, "tu es ? oui absolument", "tu es là ? oui absolument" => "tu es là ? oui / absolument"
  16, "tu es ? absolument", "tu es ! absolument"            => "tu es #? / absolument"
  16, "tu es ? absolument", "tu as absolument ?"            => "tu as #? / absolument ?"
  16, "Ben: non ? Ana: si", "bon ! si"                      => "bon ! / si"
  16, "Ben: euh ? Ana: si", "si"                            => "Ben: #euh #? / si"
}

test "punctuation that was alone on the open line holds no word back" {
  var run = Run(Settings { line_width: 11 })
  run.partial(0s, "est-ce vrai ?")
  run.partial(0.5s, "est-ce vrai ou ?")
  run.partial(0.7s, "est-ce vrai ou pas ?")
  run.partial(0.9s, "est-ce vrai ou pas vrai ?")
  expect run.second_line_at(0.9s) == "? ou"
  expect run.second_line_at(1s) == "ou pas"
}

test "words are carried over past an opening quote that comes by itself" {
  var run = showing("il dit « nous allons partir", line_width: 16)
  run.final_result(1s, "Il dit")
  run.partial(1.2s, "«")
  expect run.final_result(2s, "« Nous allons partir »") == "il dit « nous / allons partir »"
}

test "a final result with only punctuation abandons its guess" {
  var run = Run()
  run.partial(0s, "« non merci")
  run.wipe(3s)
  run.final_result(4s, "…")
  expect run.final_result(5s, "« Non !") == "« Non !"
}
