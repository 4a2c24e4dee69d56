import ./words { ShownWord }

fn said(text: Str) -> List<Word> { words.split("Ana", text, part => part.size) }

fn on_line(line: Int, text: Str) -> List<Placed> { said(text).map(word => Placed { word, line }) }

fn described(slot: Slot) -> Text {
  "{slot.line}:{slot.shown?.text else ""}>{slot.heard?.text else ""}"
}

test "each word of a revision gets the line of the word that it stands for" {
  revision =
    Revision(on_line(0, "so um we") + on_line(1, "left"), [], said("So, we all left early"))
  expect revision.slots.map(described) == ["0:so>So,", "0:um>", "0:we>we", "1:>all", "1:left>left"]
  expect revision.slots.map(slot => slot.is_same_word) == [true, false, true, false, true]
  expect revision.upcoming.map(each => each.word) == said("early")
}

test "a waiting word shows where the words on the screen end" {
  waiting = said("for").map(word => {
    Waiting { shown: ShownWord { word, status: :provisional }, heard_at: 1s }
  })

  revision = Revision(on_line(0, "five dollars"), waiting, said("$5 for that"))
  expect revision.slots.map(described) == ["0:five>$5", "0:dollars>"]
  expect revision.upcoming.map(each => each.word) == said("for that")
  expect revision.upcoming.map(each => each.earlier?.heard_at) == [1s, none]
}
