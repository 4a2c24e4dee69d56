fn described(before_text: Str, after_text: Str) -> Text {
  before: List<Text> = before_text.words().map(word => "{word}")
  after: List<Text> = after_text.words().map(word => "{word}")
  var parts = List<Text>(), i = 0, j = 0
  for step in align(before, after) {
    parts.push(match step {
      :kept => before[i]
      :replaced => "{before[i]}>{after[j]}"
      :removed => "-{before[i]}"
      :inserted => "+{after[j]}"
    })

    if step is not :inserted { i += 1 }
    if step is not :removed { j += 1 }
  }

  parts.join(" ")
}

expect described("", "hello there") == ""
expect described("hello there", "") == "-hello -there"
expect described("the cat", "the cat sat down") == "the cat"
expect described("the cat", "the cap fits") == "the cat>cap"
expect described("no no", "no no no") == "no no"
expect described("so um we left", "so we all left") == "so -um we +all left"
expect described("twenty five dollars for", "$25 for that") == "twenty>$25 -five -dollars for"
expect described("I went to", "I went right back to bed") == "I went +right +back to"
expect described("I went to", "I went all the way to bed") == "I went +all +the +way to"
expect described("the cat", "a cat sat on the mat") == "the>a cat"
expect described("see the", "see all the cats on the mat") == "see +all the"
expect described("left now", "we all left") == "+we +all left -now"

// How many words aren't kept, and then how many are inserted or removed.
type Cost = (Int, Int)

fn plus(cost: Cost, lost: Int, shifted: Int) -> Cost { (cost.0 + lost, cost.1 + shifted) }

// The least cost by its definition, which takes exponential time.
fn least_cost(before: [Text], after: [Text]) -> Cost {
  if before.is_empty() or after.is_empty() { return (before.size, before.size) }
  pairing = plus(least_cost(before[1..], after[1..]), if before[0] == after[0] { 0 } else { 1 }, 0)
  removing = plus(least_cost(before[1..], after), 1, 1)
  inserting = plus(least_cost(before, after[1..]), 0, 1)
  min(pairing, min(removing, inserting))
}

// Returns the cost of the steps, and checks that they take each word once and in order.
fn checked_cost(steps: [Step], before: [Text], after: [Text]) -> Cost {
  var i = 0, j = 0, cost: Cost = (0, 0)
  for step in steps {
    match step {
      :kept => expect before[i] == after[j]
      :replaced => {
        expect before[i] != after[j]
        cost = plus(cost, 1, 0)
      }
      :removed => cost = plus(cost, 1, 1)
      :inserted => cost = plus(cost, 0, 1)
    }

    if step is not :inserted { i += 1 }
    if step is not :removed { j += 1 }
  }

  expect i == before.size and j <= after.size
  cost
}

type Sound = ah | oh | um

test "no alignment is cheaper than the one that align finds" (
  first: List<Sound>,
  second: List<Sound>,
) {
  before = first.first_items(6).map(sound => "{sound.name}")
  after = second.first_items(7).map(sound => "{sound.name}")
  expect checked_cost(align(before, after), before, after) == least_cost(before, after)
}

test "aligning in a band loses nothing against the whole table" (
  first: List<Sound>,
  second: List<Sound>,
) {
  before = first.map(sound => "{sound.name}")
  after = second.map(sound => "{sound.name}")
  whole = search(before, after, max_lost: before.size)
  expect checked_cost(align(before, after), before, after) == checked_cost(whole, before, after)
}

test "words are found again after a long run that was removed" {
  before = List.filled_by(300, n => "w{n}")
  after = before[100..] + List.filled_by(150, n => "new{n}")
  expect align(before, after) == List.filled(100, Step.removed) + List.filled(200, Step.kept)
}
