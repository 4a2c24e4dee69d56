// Decides what a revision does to the words that are showing.

import ./revision { Slot }
import ./screen { Line }
import ./words { ShownWord }

// A line's words once the final result has confirmed them, or shown them to be wrong.
pub fn settled_words(line: Line, slots: [Slot]) -> List<ShownWord> {
  var words = line.words.filter(shown => shown.status is not :provisional)
  for slot in slots {
    if slot.line == line.number and slot.shown is some(word) {
      is_right = slot.heard is some(heard) and heard.says_the_same_as(word)
      words.push(ShownWord { word, status: if is_right { :confirmed } else { :outdated } })
    }
  }

  words
}
