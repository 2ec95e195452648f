// Why the walk ends, since there are only so many pairs of screens, and why its routes replay.
part of walk

spec fn pairs_of(lefts: [Int], rights: [Int]) -> [(Int, Int)] {
  claim result.size == lefts.size * rights.size
  claim every left in lefts {
    every right in rights { result.has((left, right)) }
  }

  last = lefts.last() else return []
  pairs_of(lefts[..lefts.size - 1], rights) + rights.map(right => (last, right))
}

proof fn visits_fit(twins: Twins, visits: Visits) {
  require is_true_to(twins, visits)
  claim visits.size <= pair_count(twins)

  all = pairs_of(twins.left.screens.keys(), twins.right.screens.keys())
  pigeonhole(visits.keys(), pair => (pair.left, pair.right), all)
}

// If it takes no more than so many taps to get across the bridge, the walk has been to its end.
spec fn is_crossed_within(visits: Visits, bridge: Bridge, most: Int) -> Bool {
  if taps_over(visits, bridge) is some(taps) and taps <= most {
    is_within(visits, bridge.end(), taps)
  }
}

// The pairs that were `found` are new, and take so many taps. Nothing else has changed.
spec fn only_adds(twins: Twins, before: Visits, after: Visits, found: [Pair], taps: Int) -> Bool {
  after.size == before.size + found.size
    and (every pair, visit in before { after.get(pair) == visit })
    and (every pair, _ in after { before.has(pair) or found.has(pair) })
    and (every pair in found { after.get(pair)?.taps == taps })
    and every pair, _ in before {
      if is_explored(twins, before, pair) { is_explored(twins, after, pair) }
    }
}

// A bridge that a round comes to takes more taps to get across than that round's.
proof fn stay_crossed(
  twins: Twins,
  bridges: [Bridge],
  before: Visits,
  after: Visits,
  found: [Pair],
  taps: Int,
) {
  require only_adds(twins, before, after, found, taps)
  require every bridge in bridges { is_crossed_within(before, bridge, taps - 1) }
  claim every bridge in bridges { is_crossed_within(after, bridge, taps - 1) }
  claim every bridge in bridges {
    if taps_over(after, bridge) == taps { taps_over(before, bridge) == taps }
  }
}

spec fn are_moves_of(way: Way, moves: [Move]) -> Bool {
  first = if way.last_step() is none { 0 } else { 1 }
  (if way.last_step() is some(step) { moves.first() == Move.both(step.tap) })
    and if way is :bridge(bridge) {
      moves.size == first + bridge.size()
        and every i in 0..bridge.size() { moves[first + i] == bridge.move_at(i) }
    } else {
      moves.size == first
    }
}

spec fn is_route_to(walk: Walk, route: [Move], pair: Pair) -> Bool {
  walk.twins.replay(route) == pair
    and walk.visits.get(pair)?.taps == route.size
    and keeps_in_step(walk.twins, route)
}

// The route to a pair is the one to the pair before it, and then the moves of its way.
proof fn leads_on_to(walk: Walk, route: [Move], longer: [Move], pair: Pair) {
  require route.size <= longer.size and longer[..route.size] == route
  require walk.visits.has(pair) and are_moves_of(walk.visits[pair].way, longer[route.size..])
  require if walk.visits[pair].way.last_step() is some(step) {
    is_route_to(walk, route, step.from)
  } else {
    route.is_empty()
  }

  claim is_route_to(walk, longer, pair)

  twins = walk.twins
  taps_on_in_step(twins, longer)
  if walk.visits[pair].way is :bridge(bridge) {
    before = longer[..longer.size - bridge.size()]
    taps_on_in_step(twins, before)
    prove keeps_in_step(twins, before) and leads_to(twins, before, bridge.from)
    prove ends_over(twins, longer, bridge)
    replays_bridge(twins, longer, bridge, bridge.size())
  }
}

// Each of a working bridge's moves takes the phones where it did when it was saved.
proof fn replays_bridge(twins: Twins, route: [Move], bridge: Bridge, count: Size) {
  require ends_over(twins, route, bridge) and count <= bridge.size()
  claim twins.replay(route[..route.size - bridge.size() + count]) == bridge.pair_after(count)

  if count > 0 { replays_bridge(twins, route, bridge, count - 1) }
}

pub spec fn last_bridge(twins: Twins, route: [Move]) -> Bridge {
  require keeps_in_step(twins, route) and ends_apart(route)
  claim twins.bridges.has(result) and ends_over(twins, route, result)
  claim result.size() > 0 and keeps_in_step(twins, route[..route.size - result.size()])

  twins.bridges.keys().first_where(it => {
    it.size() > 0
      and ends_over(twins, route, it)
      and keeps_in_step(twins, route[..route.size - it.size()])
  }) else never
}

pub proof fn bridges_end_in_step(twins: Twins, route: [Move]) {
  require keeps_in_step(twins, route)
  claim if ends_apart(route) {
    twins.replay(route) is some(pair) and twins.are_in_step(pair)
  }

  if ends_apart(route) {
    bridge = last_bridge(twins, route)
    replays_bridge(twins, route, bridge, bridge.size())
  }
}

// This is the part of the definition that has no bridge, which the prover doesn't find by itself.
pub proof fn taps_on_in_step(twins: Twins, route: [Move]) {
  claim if route.last() is some(:both(_)) {
    before = route[..route.size - 1]
    keeps_in_step(twins, route)
      == (keeps_in_step(twins, before)
        and twins.replay(before) is some(pair)
        and twins.are_in_step(pair))
  }
}
