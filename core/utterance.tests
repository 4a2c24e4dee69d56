fn said(text: Str) -> List<Word> { words.split("Ana", text, part => part.size) }

fn placed(text: Str) -> List<Placed> { said(text).map(word => Placed { word, line: 0 }) }

// The words that have scrolled off, once they've followed this partial result.
fn after_following(scrolled_off: Str, heard: Str) -> List<Placed> {
  var utterance = CurrentUtterance { ..CurrentUtterance(), scrolled_off: placed(scrolled_off) }
  utterance.follow(Revision(placed(scrolled_off), [], said(heard)))
  utterance.scrolled_off
}

test "only the older words that have scrolled off follow a revision" {
  recent = List.filled_by(recent_words - 1, n => " w{n}").join("")
  expect after_following("a um b c wrong{recent}", "x a b c right{recent}")
    == placed("x a b c wrong{recent}")
}

test "a partial result that's empty for a moment forgets nothing" {
  scrolled_off = List.filled_by(40, n => "w{n}").join(" ")
  expect after_following(scrolled_off, "") == placed(scrolled_off)
}
