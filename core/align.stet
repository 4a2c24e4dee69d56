// Works out which words of a revision stand for which earlier words.
//
// This isn't an ordinary diff, because speech goes on: new words at the end are expected, and cost
// nothing. A diff might match the last "the" that's showing with any later "the", and take all the
// new words between them for a correction.

// What became of one word, with its position in each list that has it.
pub type Step =
  | kept(before: Size, after: Size)
  | replaced(before: Size, after: Size)
  | removed(before: Size)
  | inserted(after: Size)

type Move = pair | remove | insert

// Returns steps that turn all of `before` into the start of `after`. The words of `after` that no
// step names are new speech. It keeps as many words as it can, since one that it fails to recognize
// could be shown again on another line. After that, it inserts and removes as few as it can.
pub fn align(before: [Text], after: [Text]) -> List<Step> {
  insert_cost = 1
  replace_cost = before.size + after.size + 1
  remove_cost = replace_cost + 1

  // costs[j] is the least cost of turning the words of `before` so far into after[..j].
  var costs = List.filled_by(after.size + 1, j => j * insert_cost)
  var moves: List<List<Move>> = [List.filled(after.size + 1, Move.insert)]
  for word in before {
    var next_costs: List<Int> = [costs[0] + remove_cost], row: List<Move> = [:remove]
    for j, other in after {
      (cost, move) = cheapest(
        pairing: costs[j] + (if word == other { 0 } else { replace_cost }),
        removing: costs[j + 1] + remove_cost,
        inserting: next_costs[j] + insert_cost,
      )
      next_costs.push(cost)
      row.push(move)
    }

    costs = next_costs
    moves.push(row)
  }

  var i = before.size, j = costs.find_min_by(cost => cost) else panic("costs is never empty")
  var steps = List<Step>()
  while i > 0 or j > 0 {
    move = moves[i][j]
    if move is not :insert { i -= 1 }
    if move is not :remove { j -= 1 }
    steps.push(match move {
      :pair => if before[i] == after[j] { :kept(i, j) } else { :replaced(i, j) }
      :remove => :removed(i)
      :insert => :inserted(j)
    })
  }

  steps.reverse()
  steps
}

// Pairing loses a tie. The steps are read from the end, so this pairs up the earliest words, which
// are the likeliest to be on a frozen line.
fn cheapest(pairing: Int, removing: Int, inserting: Int) -> (Int, Move) {
  if pairing < min(removing, inserting) {
    (pairing, :pair)
  } else if removing <= inserting {
    (removing, :remove)
  } else {
    (inserting, :insert)
  }
}
