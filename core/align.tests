fn described(before_text: Str, after_text: Str) -> Text {
  before: List<Text> = before_text.words().map(word => "{word}")
  after: List<Text> = after_text.words().map(word => "{word}")
  parts = align(before, after).map(step => match step {
    :kept(i, _) => "{before[i]}"
    :replaced(i, j) => "{before[i]}>{after[j]}"
    :removed(i) => "-{before[i]}"
    :inserted(j) => "+{after[j]}"
  })

  parts.join(" ")
}

expect described("", "hello there") == ""
expect described("hello there", "") == "-hello -there"
expect described("the cat", "the cat sat down") == "the cat"
expect described("the cat", "the cap fits") == "the cat>cap"
expect described("no no", "no no no") == "no no"
expect described("so um we left", "so we all left") == "so -um we +all left"
expect described("twenty five dollars for", "$25 for that") == "twenty>$25 -five -dollars for"
expect described("I went to", "I went right back to bed") == "I went +right +back to"
expect described("I went to", "I went two miles north just to look") == "I went to>two"

// The least cost by its definition, which takes exponential time.
fn least_cost(before: [Text], after: [Text]) -> Int {
  if before.is_empty() { return 0 }
  if after.is_empty() { return 6 * before.size }
  pairing = least_cost(before[1..], after[1..]) + (if before[0] == after[0] { 0 } else { 5 })
  min(pairing, min(least_cost(before[1..], after) + 6, least_cost(before, after[1..]) + 2))
}

// Returns the cost of the steps, and checks that they take each word once and in order.
fn checked_cost(steps: [Step], before: [Text], after: [Text]) -> Int {
  var i = 0, j = 0, cost = 0
  for step in steps {
    match step {
      :kept(a, b) => {
        expect a == i and b == j and before[a] == after[b]
        (i, j) = (i + 1, j + 1)
      }
      :replaced(a, b) => {
        expect a == i and b == j and before[a] != after[b]
        (i, j, cost) = (i + 1, j + 1, cost + 5)
      }
      :removed(a) => {
        expect a == i
        (i, cost) = (i + 1, cost + 6)
      }
      :inserted(b) => {
        expect b == j
        (j, cost) = (j + 1, cost + 2)
      }
    }
  }

  expect i == before.size and j <= after.size
  cost
}

type Sound = ah | oh | um

test "no alignment is cheaper" (first: List<Sound>, second: List<Sound>) {
  before = first.first_items(6).map(sound => "{sound.name}")
  after = second.first_items(7).map(sound => "{sound.name}")
  expect checked_cost(align(before, after), before, after) == least_cost(before, after)
}
