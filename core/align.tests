fn described(before_text: Str, after_text: Str) -> Text {
  before: List<Text> = before_text.words().map(word => "{word}")
  after: List<Text> = after_text.words().map(word => "{word}")
  parts = align(before, after).map(step => match step {
    :kept(i, _) => "{before[i]}"
    :replaced(i, j) => "{before[i]}>{after[j]}"
    :removed(i) => "-{before[i]}"
    :inserted(j) => "+{after[j]}"
  })

  parts.join(" ")
}

expect described("", "hello there") == ""
expect described("hello there", "") == "-hello -there"
expect described("the cat", "the cat sat down") == "the cat"
expect described("the cat", "the cap fits") == "the cat>cap"
expect described("no no", "no no no") == "no no"
expect described("so um we left", "so we all left") == "so -um we +all left"
expect described("twenty five dollars for", "$25 for that") == "twenty>$25 -five -dollars for"
expect described("I went to", "I went right back to bed") == "I went +right +back to"
expect described("I went to", "I went all the way to bed") == "I went +all +the +way to"
expect described("the cat", "a cat sat on the mat") == "the>a cat"
expect described("see the", "see all the cats on the mat") == "see +all the"
expect described("left now", "we all left") == "+we +all left -now"

// How many words aren't kept, and then how many are inserted or removed.
type Cost = (Int, Int)

fn plus(cost: Cost, lost: Int, shifted: Int) -> Cost { (cost.0 + lost, cost.1 + shifted) }

// The least cost by its definition, which takes exponential time.
fn least_cost(before: [Text], after: [Text]) -> Cost {
  if before.is_empty() or after.is_empty() { return (before.size, before.size) }
  pairing = plus(least_cost(before[1..], after[1..]), if before[0] == after[0] { 0 } else { 1 }, 0)
  removing = plus(least_cost(before[1..], after), 1, 1)
  inserting = plus(least_cost(before, after[1..]), 0, 1)
  min(pairing, min(removing, inserting))
}

// Returns the cost of the steps, and checks that they take each word once and in order.
fn checked_cost(steps: [Step], before: [Text], after: [Text]) -> Cost {
  var i = 0, j = 0, cost: Cost = (0, 0)
  for step in steps {
    match step {
      :kept(a, b) => {
        expect a == i and b == j and before[a] == after[b]
        (i, j) = (i + 1, j + 1)
      }
      :replaced(a, b) => {
        expect a == i and b == j and before[a] != after[b]
        (i, j, cost) = (i + 1, j + 1, plus(cost, 1, 0))
      }
      :removed(a) => {
        expect a == i
        (i, cost) = (i + 1, plus(cost, 1, 1))
      }
      :inserted(b) => {
        expect b == j
        (j, cost) = (j + 1, plus(cost, 0, 1))
      }
    }
  }

  expect i == before.size and j <= after.size
  cost
}

type Sound = ah | oh | um

test "no alignment is cheaper" (first: List<Sound>, second: List<Sound>) {
  before = first.first_items(6).map(sound => "{sound.name}")
  after = second.first_items(7).map(sound => "{sound.name}")
  expect checked_cost(align(before, after), before, after) == least_cost(before, after)
}
