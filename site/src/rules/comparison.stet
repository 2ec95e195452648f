// Every difference between the two apps, each with a shortest route to it.
import ./bridges { Bridge }
import ./flow { Kind, ScreenId }
import ./twins { Move, Pair, Side, Tap, Twins, ends_apart }
import ./walk { Step, Walk, ends_over, keeps_in_step }

part proofs/comparison

// In a parting, the apps go to screens that aren't counterparts. `by` is the tap that took them
// there, or none if that's how they open. In the other case, one app has an action to itself.
pub type Gap = parting(by: Step?, left: Kind, right: Kind) | extra(side: Side, action: Text)

pub data Difference { pair: Pair, gap: Gap }

// Returns the safeguard that one app shows here, if the other shows another kind of screen.
pub fn Difference.own_safeguard(self, side: Side) -> ScreenId? {
  :parting(_, left, right) = @gap else return none
  kind = if side == :left { left } else { right }
  if left != right and kind.is_safeguard() { @pair.on(side) } else { none }
}

pub data Finding { difference: Difference, route: List<Move> }

// The route can be replayed, it ends on screens that aren't alike, and the gap is as it's
// described.
pub spec fn leads_to(twins: Twins, route: [Move], difference: Difference) -> Bool {
  pair = difference.pair
  twins.replay(route) == pair and not twins.are_alike(pair) and match difference.gap {
    :extra(side, action) => twins.are_in_step(pair) and twins.is_unmatched(pair, side, action)
    :parting(by, left, right) => not twins.are_in_step(pair)
      and left == twins.screen(:left, pair).kind
      and right == twins.screen(:right, pair).kind
      and by == last_step(twins, route)
      and not ends_apart(route)
  }
}

pub spec fn last_step(twins: Twins, route: [Move]) -> Step? {
  some(:both(tap)) = route.last() else return none
  Step { from: try twins.replay(route[..route.size - 1]), tap }
}

// One of the findings is this difference, by a route of at most so many taps.
pub spec fn reports(findings: [Finding], difference: Difference, taps: Int) -> Bool {
  any finding in findings {
    finding.difference == difference and finding.route.size <= taps
  }
}

pub type Comparison { pub readonly walk: Walk, pub readonly findings: List<Finding> }
  // Every reported route can be replayed exactly, and ends in a real difference.
  claim every finding in @findings { leads_to(@walk.twins, finding.route, finding.difference) }
  // It only goes on from where the apps part ways by a working bridge of that very difference.
  claim every finding in @findings { keeps_in_step(@walk.twins, finding.route) }
  // The shortest come first.
  claim every j in 0..@findings.size {
    every i in 0..j { @findings[i].route.size <= @findings[j].route.size }
  }
  // Every pair that the walk came to was checked.
  claim reports_opening(@walk.twins, @findings)
  claim every pair, visit in @walk.visits {
    reports_all_at(@walk.twins, @findings, pair, visit.taps)
  }

pub fn Comparison.new(take twins: Twins) -> Comparison {
  claim identical(result.walk.twins, twins)
  claim terminates
  claim never panics

  walk = Walk(twins)
  var findings = List<Finding>()
  if not walk.twins.are_in_step(walk.twins.opening()) {
    findings.push(Finding {
      difference: parting(walk.twins, none, walk.twins.opening()),
      route: [],
    })
  }

  for pair, _ in walk.visits {
    invariant every finding in findings { leads_to(walk.twins, finding.route, finding.difference) }
    invariant every finding in findings { keeps_in_step(walk.twins, finding.route) }
    invariant reports_opening(walk.twins, findings)
    invariant every done, visit in walk.visits {
      _rest.has(done) or reports_all_at(walk.twins, findings, done, visit.taps)
    }

    if not walk.twins.are_in_step(pair) { continue }
    findings.append(extras_at(walk, pair, :left))
    findings.append(extras_at(walk, pair, :right))
    findings.append(partings_from(walk, pair))
  }

  findings.sort_by(finding => finding.route.size)
  Comparison { walk, findings }
}

pub fn Comparison.is_equivalent(self) -> Bool {
  // The apps are called equivalent just when no series of taps, however long, can tell them apart.
  claim result == every route: List<Move> {
    if @walk.twins.replay(route) is some(pair) { @walk.twins.are_alike(pair) }
  }

  prove every route: List<Move> {
    if @walk.twins.replay(route) is some(pair) { @walk.twins.are_alike(pair) or @findings.size > 0 }
  } by {
    first_is_shortest(self, route)
  }

  @findings.is_empty()
}

pub fn Comparison.has(self, difference: Difference) -> Bool {
  @findings.any(finding => finding.difference == difference)
}

// Whether the walk went on from this bridge's end: its exception is found, and it works.
pub fn Comparison.crosses(self, bridge: Bridge) -> Bool {
  @walk.twins.bridges.has(bridge) and @has(bridge.from) and bridge.works(@walk.twins)
}

pub fn parting(twins: Twins, by: Step?, pair: Pair) -> Difference {
  require twins.has(pair)

  (left, right) = (twins.screen(:left, pair), twins.screen(:right, pair))
  Difference { pair, gap: :parting(by, left.kind, right.kind) }
}

fn extras_at(walk: Walk, pair: Pair, side: Side) -> List<Finding> {
  proved require walk.visits.has(pair) and walk.twins.are_in_step(pair)
  claim every finding in result { leads_to(walk.twins, finding.route, finding.difference) }
  claim every finding in result { keeps_in_step(walk.twins, finding.route) }
  claim reports_extras(walk.twins, result, pair, side, walk.visits[pair].taps)

  var findings = List<Finding>()
  for action in walk.twins.unmatched(pair, side) {
    difference = Difference { pair, gap: :extra(side, action) }
    findings.push(Finding { difference, route: walk.route_to(pair) })
  }

  findings
}

fn partings_from(walk: Walk, from: Pair) -> List<Finding> {
  proved require walk.visits.has(from) and walk.twins.are_in_step(from)
  claim every finding in result { leads_to(walk.twins, finding.route, finding.difference) }
  claim every finding in result { keeps_in_step(walk.twins, finding.route) }
  claim reports_partings(walk.twins, result, from, walk.visits[from].taps + 1)

  var findings = List<Finding>()
  taps = walk.twins.taps(from)
  for i, tap in taps {
    invariant every done in taps[..i] {
      reports_parting(walk.twins, findings, Step { from, tap: done }, walk.visits[from].taps + 1)
    }

    next = walk.twins.after(from, tap) else never
    if walk.twins.are_in_step(next) { continue }
    difference = parting(walk.twins, Step { from, tap }, next)
    findings.push(Finding { difference, route: walk.route_to(from) + [Move.both(tap)] })
  }

  findings
}

// No series of taps shows a difference sooner than the first finding does.
pub proof fn first_is_shortest(comparison: Comparison, route: [Move]) {
  claim if comparison.walk.twins.replay(route) is some(pair)
      and not comparison.walk.twins.are_alike(pair) {
    comparison.findings.first() is some(first) and first.route.size <= route.size
  }

  is_alike_until_a_finding(comparison, route)
}

// Each difference that can be reached in step, or over bridges, is reported by a shortest route.
pub proof fn none_is_missed(comparison: Comparison, route: [Move], difference: Difference) {
  require keeps_in_step(comparison.walk.twins, route)
  require leads_to(comparison.walk.twins, route, difference)
  claim reports(comparison.findings, difference, route.size)

  walk.misses_nothing(comparison.walk, route)
  if not route.is_empty() and not ends_apart(route) {
    walk.misses_nothing(comparison.walk, route[..route.size - 1])
  }

  // An extra action is reported where the route ends, and a parting from the tap before.
  (twins, visits, findings) = (comparison.walk.twins, comparison.walk.visits, comparison.findings)
  if difference.gap is :extra(side, _) {
    prove reports_extras(twins, findings, difference.pair, side, visits[difference.pair].taps)
  } else if difference.gap is :parting(some(step), _, _) {
    (from, tap) = (step.from, step.tap)
    prove twins.after(from, tap) == difference.pair and twins.are_in_step(from)
    prove reports_partings(twins, findings, from, visits[from].taps + 1)
    prove reports_parting(twins, findings, Step { from, tap }, visits[from].taps + 1)
  }
}

// More bridges never take a difference off the list, or make its route longer. So they never make
// the flows equivalent.
pub proof fn bridges_hide_no_difference(fewer: Comparison, more: Comparison) {
  require has_more_bridges(fewer.walk.twins, more.walk.twins)
  claim every finding in fewer.findings {
    reports(more.findings, finding.difference, finding.route.size)
  }

  claim fewer.is_equivalent() or not more.is_equivalent()

  prove every finding in fewer.findings {
    reports(more.findings, finding.difference, finding.route.size)
  } by {
    keeps_its_route(fewer.walk.twins, more.walk.twins, finding.route)
    keeps_its_difference(fewer.walk.twins, more.walk.twins, finding.route, finding.difference)
    none_is_missed(more, finding.route, finding.difference)
  }
}

pub spec fn has_more_bridges(fewer: Twins, more: Twins) -> Bool {
  identical(more, Twins { ..fewer, bridges: more.bridges })
    and every bridge in fewer.bridges { more.bridges.has(bridge) }
}

// This is the harm that the verdict must never do. If a tap sends a customer of either app straight
// to a confirmation or an identity check, then a customer of the other is stopped by one too.
pub proof fn equivalent_apps_share_safeguards(comparison: Comparison, route: [Move], side: Side) {
  spec twins = comparison.walk.twins

  require comparison.is_equivalent()

  claim if twins.replay(route) is some(pair) and last_step(twins, route) is some(step) {
    sent_to = twins.screen(side, step.from).actions[Text(step.tap.on(side))]
    kind = twins.flow(side).screens[sent_to].kind
    if kind is :confirmation | :identity { twins.screen(side.other(), pair).kind == kind }
  }

  first_is_shortest(comparison, route)
}

// Nor may the verdict leave part of an app out. Whatever a customer of either app can tap, the
// comparison taps too.
pub proof fn equivalent_apps_share_actions(comparison: Comparison, route: [Move], side: Side) {
  spec twins = comparison.walk.twins

  require comparison.is_equivalent()

  claim if twins.replay(route) is some(pair) {
    every name, _ in twins.screen(side, pair).actions {
      any tap: Tap { tap.on(side) == name and twins.after(pair, tap) is not none }
    }
  }

  first_is_shortest(comparison, route)
}

// If the apps part ways on this route's last tap, then a finding names that tap.
pub spec fn has_parting_of(comparison: Comparison, route: [Move]) -> Bool {
  twins = comparison.walk.twins
  pair = twins.replay(route) else return true
  not keeps_in_step(twins, route) or twins.are_in_step(pair) or any finding in comparison.findings {
    finding.difference.gap is :parting(by, _, _) and by == last_step(twins, route)
  }
}

pub proof fn lists_each_parting(comparison: Comparison, route: [Move]) {
  claim has_parting_of(comparison, route)

  twins = comparison.walk.twins
  pair = twins.replay(route) else return
  if keeps_in_step(twins, route) and not twins.are_in_step(pair) {
    walk.bridges_end_in_step(twins, route)
    none_is_missed(comparison, route, parting(twins, last_step(twins, route), pair))
  }
}
