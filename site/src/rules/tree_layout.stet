// Lays the walk out as a tree, in which each pair of screens hangs from the one it was reached
// from.
import ./twins { Pair }
import ./walk { Walk }

// `column` is the number of taps. `row` counts half rows, so a pair can sit between its children.
pub data Spot { column: Int, row: Int }

// Places the pairs that are fewest taps away, up to `limit` of them.
pub fn lay_out(walk: Walk, limit: Size) -> Map<Pair, Spot> {
  pairs = walk.visits.keys()[..min(limit, walk.visits.size)]

  // The walk lists a pair before any that hang from it, so going backward counts the leaves first.
  var leaves = Map<Pair, Int>()
  for pair in reverse pairs {
    own = leaves.get_or_insert(pair, 1)
    if walk.visits[pair].last_step is some(step) { leaves.get_or_insert(step.from, 0) += own }
  }

  var spots = Map<Pair, Spot>(), next_free = Map<Pair, Int>()
  for pair in pairs {
    var top = 0
    if walk.visits[pair].last_step is some(step) {
      top = next_free[step.from]
      next_free[step.from] += leaves[pair]
    }

    next_free[pair] = top
    spots[pair] = Spot { column: walk.visits[pair].taps, row: 2 * top + leaves[pair] - 1 }
  }

  spots
}
