// Why the walk ends: each round visits a new pair of screens, and there are only so many.
part of walk

spec fn pairs_of(lefts: [Int], rights: [Int]) -> [(Int, Int)] {
  claim result.size == lefts.size * rights.size
  claim every left in lefts {
    every right in rights { result.has((left, right)) }
  }

  last = lefts.last() else return []
  pairs_of(lefts[..lefts.size - 1], rights) + rights.map(right => (last, right))
}

proof fn visits_fit(twins: Twins, visits: Visits) {
  require is_true_to(twins, visits)
  claim visits.size <= pair_count(twins)

  all = pairs_of(twins.left.screens.keys(), twins.right.screens.keys())
  pigeonhole(visits.keys(), pair => (pair.left, pair.right), all)
}

// If it takes no more than so many taps to get across the bridge, the walk has been to its end.
spec fn is_crossed_within(visits: Visits, bridge: Bridge, most: Int) -> Bool {
  if taps_over(visits, bridge) is some(taps) and taps <= most {
    is_within(visits, bridge.end(), taps)
  }
}
