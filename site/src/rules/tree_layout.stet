// Lays the walk out as a tree, in which each pair of screens hangs from the one it was reached
// from.
import ./twins { Pair }
import ./walk { Walk }

// `column` is the number of taps. `row` counts half rows, so a pair can sit between its children.
pub data Spot { column: Int, row: Int }

// A bridge hangs from the screens where it begins. But if those are drawn after some other tap, it
// hangs from the screens where its own tap is made.
pub fn parent_of(walk: Walk, pair: Pair) -> Pair? {
  way = (try walk.visits.get(pair)).way
  if way is :bridge(bridge) and walk.visits[bridge.from.pair].way.last_step() == bridge.by() {
    return bridge.from.pair
  }

  way.last_step()?.from
}

// Places the pairs that are fewest taps away, up to `limit` of them.
pub fn lay_out(walk: Walk, limit: Size) -> Map<Pair, Spot> {
  pairs = walk.visits.keys()[..min(limit, walk.visits.size)]

  // The walk lists a pair before any that hang from it, so going backward counts the leaves first.
  var leaves = Map<Pair, Int>()
  for pair in reverse pairs {
    own = leaves.get_or_insert(pair, 1)
    if parent_of(walk, pair) is some(parent) { leaves.get_or_insert(parent, 0) += own }
  }

  var spots = Map<Pair, Spot>(), next_free = Map<Pair, Int>()
  for pair in pairs {
    var top = 0
    if parent_of(walk, pair) is some(parent) {
      top = next_free[parent]
      next_free[parent] += leaves[pair]
    }

    next_free[pair] = top
    spots[pair] = Spot { column: walk.visits[pair].taps, row: 2 * top + leaves[pair] - 1 }
  }

  spots
}
