// What it means for the findings to cover a walk, and why that's enough.
part of comparison

spec fn reports_opening(twins: Twins, findings: [Finding]) -> Bool {
  twins.are_in_step(twins.opening()) or reports(findings, parting(twins, none, twins.opening()), 0)
}

spec fn reports_extras(
  twins: Twins,
  findings: [Finding],
  pair: Pair,
  side: Side,
  taps: Int,
) -> Bool {
  require twins.has(pair)

  every action: Text {
    if twins.is_unmatched(pair, side, action) {
      reports(findings, Difference { pair, gap: :extra(side, action) }, taps)
    }
  }
}

spec fn reports_parting(twins: Twins, findings: [Finding], step: Step, taps: Int) -> Bool {
  next = twins.after(step.from, step.tap) else return true
  twins.are_in_step(next) or reports(findings, parting(twins, step, next), taps)
}

spec fn reports_partings(twins: Twins, findings: [Finding], from: Pair, taps: Int) -> Bool {
  every tap: Tap { reports_parting(twins, findings, Step { from, tap }, taps) }
}

spec fn reports_all_at(twins: Twins, findings: [Finding], pair: Pair, taps: Int) -> Bool {
  if not (twins.has(pair) and twins.are_in_step(pair)) { return true }
  reports_extras(twins, findings, pair, :left, taps)
    and reports_extras(twins, findings, pair, :right, taps)
    and reports_partings(twins, findings, pair, taps + 1)
}

// A route that's shorter than the first finding's stays on screens that are alike.
proof fn is_alike_until_a_finding(comparison: Comparison, route: [Move]) {
  spec twins = comparison.walk.twins
  claim if twins.replay(route) is some(pair) {
    (comparison.findings.first() is some(first) and first.route.size <= route.size)
      or (keeps_in_step(twins, route) and twins.are_alike(pair) and not ends_apart(route))
  }

  if not route.is_empty() {
    is_alike_until_a_finding(comparison, route[..route.size - 1])
    walk.taps_on_in_step(twins, route)
  }

  pair = twins.replay(route) else return
  if keeps_in_step(twins, route) and not twins.are_alike(pair) and not ends_apart(route) {
    reports_unlike_screens(comparison, route, pair)
  }
}

// Screens that aren't alike have a difference that can be named, and so one that's reported.
proof fn reports_unlike_screens(comparison: Comparison, route: [Move], pair: Pair) {
  spec twins = comparison.walk.twins

  require keeps_in_step(twins, route) and not ends_apart(route)
  require twins.replay(route) == pair and not twins.are_alike(pair)

  claim any finding in comparison.findings { finding.route.size <= route.size }

  if not twins.are_in_step(pair) {
    none_is_missed(comparison, route, parting(twins, last_step(twins, route), pair))
    return
  }

  is_left = any name, _ in twins.screen(:left, pair).actions {
    twins.is_unmatched(pair, :left, name)
  }

  side: Side = if is_left { :left } else { :right }
  name = twins.screen(side, pair).actions
      .keys()
      .first_where(it => twins.is_unmatched(pair, side, it))
    else never
  none_is_missed(comparison, route, Difference { pair, gap: :extra(side, name) })
}

// What a route does on the phones doesn't depend on which bridges there are.
proof fn replays_alike(fewer: Twins, more: Twins, route: [Move]) {
  require has_more_bridges(fewer, more)
  claim more.replay(route) == fewer.replay(route)

  if not route.is_empty() { replays_alike(fewer, more, route[..route.size - 1]) }
}

proof fn keeps_its_difference(fewer: Twins, more: Twins, route: [Move], difference: Difference) {
  require has_more_bridges(fewer, more) and leads_to(fewer, route, difference)
  claim leads_to(more, route, difference)

  replays_alike(fewer, more, route)
  if not route.is_empty() { replays_alike(fewer, more, route[..route.size - 1]) }
}

proof fn keeps_its_route(fewer: Twins, more: Twins, route: [Move]) {
  decreases route.size
  require has_more_bridges(fewer, more) and keeps_in_step(fewer, route)
  claim keeps_in_step(more, route)

  if ends_apart(route) {
    bridge = walk.last_bridge(fewer, route)
    before = route[..route.size - bridge.size()]
    keeps_its_route(fewer, more, before)
    keeps_its_difference(fewer, more, before, bridge.from)
    prove ends_over(more, route, bridge)
  } else if not route.is_empty() {
    keeps_its_route(fewer, more, route[..route.size - 1])
    replays_alike(fewer, more, route[..route.size - 1])
    walk.taps_on_in_step(fewer, route)
    walk.taps_on_in_step(more, route)
  }
}
