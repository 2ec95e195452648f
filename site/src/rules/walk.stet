// Walks both apps in step, breadth first, and keeps a shortest route to each pair of screens.
import ./bridges { Bridge }
import ./comparison { leads_to }
import ./twins { Move, Pair, Tap, Twins, ends_apart }

part proofs/walk

pub data Step { from: Pair, tap: Tap }

// The last part of a route. A bridge comes straight after the tap on which the apps part ways.
pub type Way = opening | step(Step) | bridge(Bridge)

// `taps` is how many it takes to get here.
pub data Visit { taps: Size, way: Way }

pub type Visits = Map<Pair, Visit>

// Returns the last tap that's made on both phones, if there is one.
pub fn Way.last_step(self) -> Step? {
  match self {
    :opening => none
    :step(step) => step
    :bridge(bridge) => bridge.by()
  }
}

// Returns the moves from where that tap is made, or else from the opening screens.
pub fn Way.moves(self) -> List<Move> {
  claim are_moves_of(self, result)

  var moves = List<Move>()
  if @last_step() is some(step) { moves.push(:both(step.tap)) }
  if self is :bridge(bridge) { moves.append(bridge.moves()) }
  moves
}

// A Walk can only exist once it's finished, so whatever is said about one is said about every pair
// that can be reached.
pub type Walk { pub readonly twins: Twins, pub readonly visits: Visits }
  claim is_true_to(@twins, @visits)
  claim every pair, _ in @visits { is_explored(@twins, @visits, pair) }
  claim every bridge in @twins.bridges {
    if can_cross(@twins, bridge) and taps_over(@visits, bridge) is some(taps) {
      is_within(@visits, bridge.end(), taps)
    }
  }

// The opening screens were visited, and each other visit is one real tap on from an earlier one, or
// at the end of a working bridge.
pub spec fn is_true_to(twins: Twins, visits: Visits) -> Bool {
  visits.get(twins.opening()) == Visit { taps: 0, way: :opening }
    and every pair, visit in visits { twins.has(pair) and follows(twins, visits, pair, visit) }
}

pub spec fn follows(twins: Twins, visits: Visits, pair: Pair, visit: Visit) -> Bool {
  match visit.way {
    :opening => pair == twins.opening() and visit.taps == 0
    :step(step) => visits.get(step.from) is some(earlier)
      and visit.taps == earlier.taps + 1
      and twins.after(step.from, step.tap) == pair
      and twins.are_in_step(step.from)
    :bridge(bridge) => twins.bridges.has(bridge)
      and can_cross(twins, bridge)
      and pair == bridge.end()
      and taps_over(visits, bridge) == visit.taps
  }
}

// Unless the apps have parted ways here, every tap from this pair was followed.
pub spec fn is_explored(twins: Twins, visits: Visits, pair: Pair) -> Bool {
  visit = visits.get(pair) else return false
  if not (twins.has(pair) and twins.are_in_step(pair)) { return true }
  every tap: Tap {
    if twins.after(pair, tap) is some(next) { is_within(visits, next, visit.taps + 1) }
  }
}

pub spec fn is_within(visits: Visits, pair: Pair, taps: Int) -> Bool {
  visits.get(pair) is some(visit) and visit.taps <= taps
}

pub spec fn pair_count(twins: Twins) -> Int { twins.left.screens.size * twins.right.screens.size }

pub fn can_cross(twins: Twins, bridge: Bridge) -> Bool {
  bridge.has_its_parting(twins) and bridge.works(twins)
}

// Returns how many taps it takes to get to the end of a bridge by crossing it, or none if the walk
// hasn't come to it. Another tap may lead to the same two screens sooner, but it has no bridge.
pub fn taps_over(visits: Visits, bridge: Bridge) -> Int? {
  step = bridge.by() else return bridge.size()
  Int((try visits.get(step.from)).taps) + 1 + bridge.size()
}

pub fn Walk.new(take twins: Twins) -> Walk {
  claim identical(result.twins, twins)

  // The walk always ends, and visits no more pairs than the two apps' screens can make.
  claim terminates
  claim never panics
  claim result.visits.size <= pair_count(twins)

  bridges = twins.bridges.keys().filter(bridge => can_cross(twins, bridge))
  longest = bridges.map(bridge => bridge.size()).max() else 0

  // Each round has the pairs that take one more tap. A round that finds none isn't the last while a
  // bridge may still be on its way across.
  var visits = Visits(), rounds: List<List<Pair>> = [[twins.opening()]], empty_rounds = 0
  visits[twins.opening()] = Visit { taps: 0, way: :opening }
  while empty_rounds <= longest {
    decreases (pair_count(twins) - visits.size, longest - empty_rounds)
    invariant 0 <= empty_rounds < rounds.size and is_true_to(twins, visits)
    invariant visits.size <= pair_count(twins)
    invariant every pair in rounds[rounds.size - 1] { visits.get(pair)?.taps == rounds.size - 1 }
    invariant every pair, visit in visits {
      visit.taps < rounds.size - empty_rounds
        and (rounds[rounds.size - 1].has(pair) or is_explored(twins, visits, pair))
    }

    invariant every bridge in bridges { is_crossed_within(visits, bridge, rounds.size - 1) }

    taps = rounds.size
    spec earlier = visits
    var found = explore_all(twins, rounds[taps - 1], taps, edit visits)
    proof stay_crossed(twins, bridges, earlier, visits, found, taps)
    spec explored = visits
    found.append(cross(twins, bridges, taps, edit visits))
    prove only_adds(twins, earlier, visits, found, taps)
    prove every pair, _ in earlier { is_explored(twins, explored, pair) }
    prove every pair, _ in earlier { is_explored(twins, visits, pair) }
    proof visits_fit(twins, visits)
    empty_rounds = if found.is_empty() { empty_rounds + 1 } else { 0 }
    rounds.push(found)
  }

  Walk { twins, visits }
}

fn explore_all(twins: Twins, frontier: [Pair], taps: Size, edit visits: Visits) -> List<Pair> {
  proved require is_true_to(twins, visits)
  proved require every pair in frontier { visits.get(pair)?.taps == taps - 1 }
  proved require every _, visit in visits { visit.taps <= taps }
  claim is_true_to(twins, visits) and only_adds(twins, old visits, visits, result, taps)
  claim every pair in frontier { is_explored(twins, visits, pair) }

  var found = List<Pair>()
  for from in frontier {
    invariant is_true_to(twins, visits) and only_adds(twins, old visits, visits, found, taps)

    found.append(explore(twins, from, taps, edit visits))
  }

  found
}

// Follows each tap from one pair, and returns the pairs that hadn't been seen before.
fn explore(twins: Twins, from: Pair, taps: Size, edit visits: Visits) -> List<Pair> {
  proved require is_true_to(twins, visits) and visits.get(from)?.taps == taps - 1
  proved require every _, visit in visits { visit.taps <= taps }
  claim is_true_to(twins, visits) and is_explored(twins, visits, from)
  claim only_adds(twins, old visits, visits, result, taps)

  var found = List<Pair>()
  if not twins.are_in_step(from) { return found }

  offered = twins.taps(from)
  for i, tap in offered {
    invariant every pair, visit in old visits { visits.get(pair) == visit }
    invariant every pair, _ in visits { (old visits).has(pair) or found.has(pair) }
    invariant every pair in found { visits.get(pair)?.taps == taps }
    invariant every done in offered[..i] {
      twins.after(from, done) is some(next) and is_within(visits, next, taps)
    }

    next = twins.after(from, tap) else never
    if visits.has(next) { continue }
    visits[next] = Visit { taps, way: :step(Step { from, tap }) }
    found.push(next)
  }

  found
}

// Visits the end of each bridge that takes just so many taps to get across, and returns those that
// hadn't been seen before.
fn cross(twins: Twins, bridges: [Bridge], taps: Size, edit visits: Visits) -> List<Pair> {
  proved require is_true_to(twins, visits) and every _, visit in visits { visit.taps <= taps }
  proved require every bridge in bridges {
    twins.bridges.has(bridge)
      and can_cross(twins, bridge)
      and is_crossed_within(visits, bridge, taps - 1)
  }

  claim is_true_to(twins, visits) and only_adds(twins, old visits, visits, result, taps)
  claim every bridge in bridges { is_crossed_within(visits, bridge, taps) }

  var found = List<Pair>()
  for i, bridge in bridges {
    invariant is_true_to(twins, visits) and visits.size == (old visits).size + found.size
    invariant every pair, visit in old visits { visits.get(pair) == visit }
    invariant every pair, _ in visits { (old visits).has(pair) or found.has(pair) }
    invariant every pair in found { visits.get(pair)?.taps == taps }
    invariant every done in bridges[..i] {
      taps_over(old visits, done) != taps or visits.has(done.end())
    }

    if taps_over(visits, bridge) != taps or visits.has(bridge.end()) { continue }
    visits[bridge.end()] = Visit { taps, way: :bridge(bridge) }
    found.push(bridge.end())
  }

  proof stay_crossed(twins, bridges, old visits, visits, found, taps)

  found
}

pub fn Walk.route_to(self, pair: Pair) -> List<Move> {
  require @visits.has(pair)
  claim terminates
  claim @twins.replay(result) == pair and result.size == @visits[pair].taps
  claim keeps_in_step(@twins, result)

  var trail: List<Pair> = [pair], at = pair
  while @visits[at].way.last_step() is some(step) {
    decreases @visits[at].taps
    invariant trail.first() == pair and trail.last() == at
    invariant every stop in trail { @visits.has(stop) }
    invariant every i in 1..trail.size { @visits[trail[i - 1]].way.last_step()?.from == trail[i] }

    at = step.from
    trail.push(at)
  }

  var route = List<Move>()
  for i, stop in reverse trail {
    invariant if trail.get(i) is some(reached) {
      is_route_to(self, route, reached)
    } else {
      route.is_empty()
    }

    spec shorter = route
    route.append(@visits[stop].way.moves())
    proof leads_on_to(self, shorter, route, stop)
  }

  route
}

// The apps are in step on every pair of screens that this route taps on, except where it goes over
// a working bridge from end to end.
pub spec fn keeps_in_step(twins: Twins, route: [Move]) -> Bool {
  if route.is_empty() { return true }
  if ends_apart(route) {
    return any bridge in twins.bridges {
      0 < bridge.size() <= route.size
        and keeps_in_step(twins, route[..route.size - bridge.size()])
        and ends_over(twins, route, bridge)
    }
  }

  before = route[..route.size - 1]
  keeps_in_step(twins, before) and twins.replay(before) is some(pair) and twins.are_in_step(pair)
}

// The route comes to this bridge's own difference, and then makes just the bridge's moves.
pub spec fn ends_over(twins: Twins, route: [Move], bridge: Bridge) -> Bool {
  start = route.size - bridge.size()
  start >= 0
    and bridge.works(twins)
    and leads_to(twins, route[..start], bridge.from)
    and every i in 0..bridge.size() { route[start + i] == bridge.move_at(i) }
}

// Wherever such a route ends, the walk has been there, and in no more taps.
pub proof fn misses_nothing(walk: Walk, route: [Move]) {
  decreases route.size
  require keeps_in_step(walk.twins, route)
  claim if walk.twins.replay(route) is some(pair) { is_within(walk.visits, pair, route.size) }

  if ends_apart(route) {
    bridge = last_bridge(walk.twins, route)
    start = route.size - bridge.size()
    if start > 0 { misses_nothing(walk, route[..start - 1]) }
    replays_bridge(walk.twins, route, bridge, bridge.size())
    prove can_cross(walk.twins, bridge)
    prove taps_over(walk.visits, bridge) is some(taps) and taps <= route.size
  } else if not route.is_empty() {
    misses_nothing(walk, route[..route.size - 1])
  }
}
