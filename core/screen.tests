import ./words

// Adds words until one has to wait, and returns whether they were all shown.
fn Screen.say(edit self, speaker: Str, text: Str, now: Duration) -> Bool {
  for word in words.split(speaker, text, part => part.size) {
    if not @add(ShownWord { word, status: :confirmed }, now) { return false }
  }

  true
}

fn Screen.text(self) -> Text { @lines.map(line => line.text()).join(" / ") }

test "a line is filled to its last column, and then freezes" {
  var screen = Screen(Settings { line_width: 7 })
  expect screen.say("Ana", "one two", 0s) and not screen.lines[0].is_frozen
  expect screen.say("Ana", "a", 0s) and screen.text() == "one two / a"
  expect screen.lines.map(line => line.is_frozen) == [true, false]
}

test "spaces count toward a line's width" {
  var screen = Screen(Settings { line_width: 7, space_width: 2 })
  expect screen.say("Ana", "one two", 0s) and screen.text() == "one / two"
}

test "a word that's wider than a line gets a line of its own" {
  var screen = Screen(Settings { line_width: 5, max_lines: 3 })
  expect screen.say("Ana", "a tremendous b", 0s) and screen.text() == "a / tremendous / b"
}

test "a new speaker starts a new line" {
  var screen = Screen(Settings { line_width: 40 })
  expect screen.say("Ana", "ready?", 0s) and screen.say("Ben", "yes", 0s)
  expect screen.lines.map(line => "{line.speaker()}: {line.text()}") == ["Ana: ready?", "Ben: yes"]
}

test "a frozen line doesn't take a shorter word later" {
  var screen = Screen(Settings { line_width: 7, max_lines: 1 })
  expect not screen.say("Ana", "one seven", 0s)
  expect not screen.say("Ana", "a", 0s) and screen.text() == "one"
}

test "the reading time counts from a line's last word" {
  var screen = Screen(Settings { line_width: 7 })
  expect screen.say("Ana", "one", 0s) and screen.say("Ana", "two three", 1s)
  expect screen.scroll(3s - 1us) is none
  expect screen.scroll(3s)?.number == 0
  expect screen.text() == "three" and screen.lines[0].number == 1
}

test "lines that appeared together leave one at a time" {
  var screen = Screen(Settings { line_width: 5, time_per_word: 1s })
  expect screen.say("Ana", "a b c d e", 10s)
  expect screen.scroll(13s - 1us) is none and screen.scroll(13s) is not none
  expect screen.scroll(15s - 1us) is none and screen.scroll(15s) is not none
  expect screen.scroll(20s) is none
}
