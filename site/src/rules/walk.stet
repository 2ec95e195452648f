// Walks both apps in step, breadth first, and keeps a shortest route to each pair of screens.
import ./twins { Move, Pair, Tap, Twins }

part proofs/walk

pub data Step { from: Pair, tap: Tap }

// `taps` is how many it takes to get here, and `last_step` is none for the opening screens.
pub data Visit { taps: Int, last_step: Step? }

pub type Visits = Map<Pair, Visit>

// A Walk can only exist once it's finished, so whatever is said about one is said about every pair
// that can be reached.
pub type Walk { pub readonly twins: Twins, pub readonly visits: Visits }
  claim is_true_to(@twins, @visits)
  claim every pair, _ in @visits { is_explored(@twins, @visits, pair) }

// The opening screens were visited, and each other visit is one real tap on from an earlier one.
pub spec fn is_true_to(twins: Twins, visits: Visits) -> Bool {
  visits.get(twins.opening()) == Visit { taps: 0, last_step: none }
    and every pair, visit in visits { twins.has(pair) and follows(twins, visits, pair, visit) }
}

pub spec fn follows(twins: Twins, visits: Visits, pair: Pair, visit: Visit) -> Bool {
  step = visit.last_step else return pair == twins.opening() and visit.taps == 0
  earlier = visits.get(step.from) else return false
  visit.taps == earlier.taps + 1 and earlier.taps >= 0 and twins.after(step.from, step.tap) == pair
}

// Unless the apps have parted ways here, every tap from this pair was followed.
pub spec fn is_explored(twins: Twins, visits: Visits, pair: Pair) -> Bool {
  visit = visits.get(pair) else return false
  if not (twins.has(pair) and twins.are_in_step(pair)) { return true }
  every tap: Tap {
    if twins.after(pair, tap) is some(next) { is_within(visits, next, visit.taps + 1) }
  }
}

pub spec fn is_within(visits: Visits, pair: Pair, taps: Int) -> Bool {
  visits.get(pair) is some(visit) and visit.taps <= taps
}

pub spec fn pair_count(twins: Twins) -> Int { twins.left.screens.size * twins.right.screens.size }

pub fn Walk.new(take twins: Twins) -> Walk {
  claim identical(result.twins, twins)

  // The walk always ends, and visits no more pairs than the two apps' screens can make.
  claim terminates
  claim never panics
  claim result.visits.size <= pair_count(twins)

  var visits = Visits(), frontier: List<Pair> = [twins.opening()], taps = 0
  visits[twins.opening()] = Visit { taps: 0, last_step: none }
  while not frontier.is_empty() {
    decreases pair_count(twins) - taps
    invariant taps >= 0 and is_true_to(twins, visits)
    invariant taps + frontier.size <= visits.size <= pair_count(twins)
    invariant every pair in frontier { visits.get(pair)?.taps == taps }
    invariant every pair, visit in visits {
      visit.taps <= taps and (frontier.has(pair) or is_explored(twins, visits, pair))
    }

    var found = List<Pair>()
    for i, from in frontier {
      invariant is_true_to(twins, visits) and taps + frontier.size + found.size <= visits.size
      invariant every pair in frontier { visits.get(pair)?.taps == taps }
      invariant every pair in found { visits.get(pair)?.taps == taps + 1 }
      invariant every pair, visit in visits {
        visit.taps <= taps + 1
          and (frontier[i..].has(pair) or found.has(pair) or is_explored(twins, visits, pair))
      }

      found.append(explore(twins, from, edit visits))
    }

    proof visits_fit(twins, visits)
    frontier = found
    taps += 1
  }

  Walk { twins, visits }
}

// Follows each tap from one pair, and returns the pairs that hadn't been seen before.
fn explore(twins: Twins, from: Pair, edit visits: Visits) -> List<Pair> {
  proved require is_true_to(twins, visits) and visits.has(from)
  proved require every _, visit in visits { visit.taps <= visits[from].taps + 1 }
  claim is_true_to(twins, visits) and is_explored(twins, visits, from)
  claim visits.size == (old visits).size + result.size
  claim every pair, visit in old visits { visits.get(pair) == visit }
  claim every pair, _ in visits { (old visits).has(pair) or result.has(pair) }
  claim every pair, _ in old visits {
    if is_explored(twins, old visits, pair) { is_explored(twins, visits, pair) }
  }

  claim every pair in result { visits.get(pair)?.taps == (old visits)[from].taps + 1 }

  var found = List<Pair>()
  if not twins.are_in_step(from) { return found }

  taps = visits[from].taps + 1
  offered = twins.taps(from)
  for i, tap in offered {
    invariant every pair, visit in old visits { visits.get(pair) == visit }
    invariant every pair, _ in visits { (old visits).has(pair) or found.has(pair) }
    invariant every pair in found { visits.get(pair)?.taps == taps }
    invariant every done in offered[..i] {
      twins.after(from, done) is some(next) and is_within(visits, next, taps)
    }

    next = twins.after(from, tap) else never
    if visits.has(next) { continue }
    visits[next] = Visit { taps, last_step: Step { from, tap } }
    found.push(next)
  }

  found
}

pub fn Walk.route_to(self, pair: Pair) -> List<Move> {
  require @visits.has(pair)
  claim terminates
  claim @twins.replay(result) == pair and result.size == @visits[pair].taps

  var steps = List<Step>(), at = pair
  while @visits[at].last_step is some(step) {
    decreases @visits[at].taps
    invariant @visits.has(at) and @visits[at].taps + steps.size == @visits[pair].taps
    invariant at == (steps.last()?.from else pair)
    invariant every i, back in steps {
      @twins.after(back.from, back.tap) == (if i == 0 { pair } else { steps[i - 1].from })
    }

    steps.push(step)
    at = step.from
  }

  var route = List<Move>()
  for i, step in reverse steps {
    invariant route.size == steps.size - i
    invariant @twins.replay(route) == (if i == 0 { pair } else { steps[i - 1].from })

    route.push(:both(step.tap))
  }

  route
}

// The apps are in step on every pair of screens that this route taps on.
pub spec fn keeps_in_step(twins: Twins, route: [Move]) -> Bool {
  if route.is_empty() { return true }
  before = route[..route.size - 1]
  keeps_in_step(twins, before) and twins.replay(before) is some(pair) and twins.are_in_step(pair)
}

// Wherever such a route ends, the walk has been there, and in no more taps.
pub proof fn misses_nothing(walk: Walk, route: [Move]) {
  require keeps_in_step(walk.twins, route)
  claim if walk.twins.replay(route) is some(pair) { is_within(walk.visits, pair, route.size) }

  if not route.is_empty() { misses_nothing(walk, route[..route.size - 1]) }
}
