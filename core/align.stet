// Works out which words of a revision stand for which earlier words.
//
// This isn't an ordinary diff, because speech goes on: new words at the end are expected, and cost
// nothing. A diff might match the last "the" that's showing with any later "the", and take all the
// new words between them for a repair.

// What became of a word.
pub type Step = kept | replaced | removed | inserted

type Move = pair | remove | insert

// The cost of a cell that the search leaves out, which is more than that of any alignment.
const outside_band = 1 << 62

// Returns steps that turn all of `before` into the start of `after`. The words of `after` that no
// step names are new speech. It keeps as many words as it can, since one that it fails to recognize
// could be shown again on another line. After that, it inserts and removes as few as it can.
pub fn align(before: [Text], after: [Text]) -> List<Step> {
  claim result.count(step => step is not :inserted) == before.size
  claim if before.is_prefix_of(after) {
    every step in result { step is :kept }
  }

  var same = 0
  while same < min(before.size, after.size) and before[same] == after[same] { same += 1 }
  if same == before.size { return List.filled(same, Step.kept) }

  // Most revisions change few words, so a narrow search nearly always does.
  var max_lost = max(before.size - after.size, 0) + 2
  loop {
    steps = search(before[same..], after[same..], max_lost)
    if steps.count(step => step is :replaced | :removed) <= max_lost {
      return List.filled(same, Step.kept) + steps
    }

    max_lost *= 2
  }
}

// What became of a word of `before`, and how many words of `after` there are up to its place.
pub data Outcome { is_kept: Bool, heard_end: Size }

pub fn outcomes_of(steps: [Step]) -> List<Outcome> {
  var outcomes = List<Outcome>(), heard_end = 0
  for step in steps {
    if step is not :removed { heard_end += 1 }
    if step is not :inserted { outcomes.push(Outcome { is_kept: step is :kept, heard_end }) }
  }

  outcomes
}

// How many words there are up to the last one that's kept.
pub fn kept_end(outcomes: [Outcome]) -> Size {
  if outcomes.find_last_where(each => each.is_kept) is some(at) { at + 1 } else { 0 }
}

// How many words of `after` stand for these ones.
pub fn heard_count(outcomes: [Outcome]) -> Size { outcomes.last()?.heard_end else 0 }

// The last move of the cheapest way to each prefix of `after`, from the one of size `first` on.
type Row { first: Int, moves: List<Move> }

// Finds the best alignment if it fails to keep at most `max_lost` words, and otherwise a worse one.
// Such an alignment can't stray far from the diagonal, so only a band of the table is filled in.
fn search(before: [Text], after: [Text], max_lost: Int) -> List<Step> {
  claim result.count(step => step is not :inserted) == before.size

  insert_cost = 1
  replace_cost = before.size + after.size + 1
  remove_cost = replace_cost + 1
  max_ahead = after.size - before.size + max_lost

  // costs[j] is the least cost of turning the words of `before` so far into after[..j].
  var costs =
    List.filled_by(after.size + 1, j => if j <= max_ahead { j * insert_cost } else { outside_band })
  var rows: List<Row> = [Row { first: 0, moves: List.filled(after.size + 1, Move.insert) }]
  for at, word in before {
    var row = Row { first: max(at + 1 - max_lost, 0), moves: [] }
    var diagonal = if row.first > 0 { costs[row.first - 1] } else { outside_band }
    var left = outside_band
    for j in row.first..=min(at + 1 + max_ahead, after.size) {
      (cost, move) = cheapest(
        pairing: diagonal + (if j > 0 and word == after[j - 1] { 0 } else { replace_cost }),
        removing: costs[j] + remove_cost,
        inserting: left + insert_cost,
      )

      diagonal = replace(edit costs[j], cost)
      left = cost
      row.moves.push(move)
    }

    rows.push(row)
  }

  first = rows[before.size].first
  best = costs[first..].find_min_by(cost => cost) else panic("the band reaches the last row")
  trace_back(rows, before, after[..first + best])
}

fn trace_back(rows: [Row], before: [Text], after: [Text]) -> List<Step> {
  claim result.count(step => step is not :inserted) == before.size

  var steps = List<Step>(), i: Size = before.size, j = after.size
  while i > 0 or j > 0 {
    move = rows[i].moves[j - rows[i].first]
    if move is not :insert { i -= 1 }
    if move is not :remove { j -= 1 }
    steps.push(match move {
      :pair => if before[i] == after[j] { :kept } else { :replaced }
      :remove => :removed
      :insert => :inserted
    })
  }

  steps.reverse()
  steps
}

// Pairing loses a tie. The steps are read from the end, so this pairs up the earliest words, which
// are the likeliest to be on a frozen line.
fn cheapest(pairing: Int, removing: Int, inserting: Int) -> (Int, Move) {
  if pairing < min(removing, inserting) {
    (pairing, :pair)
  } else if removing <= inserting {
    (removing, :remove)
  } else {
    (inserting, :insert)
  }
}
