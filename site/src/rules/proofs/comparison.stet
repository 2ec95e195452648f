// What it means for the findings to cover a walk, and why that's enough.
part of comparison

spec fn reports_opening(twins: Twins, findings: [Finding]) -> Bool {
  twins.are_in_step(twins.opening()) or reports(findings, parting(twins, none, twins.opening()), 0)
}

spec fn reports_extras(
  twins: Twins,
  findings: [Finding],
  pair: Pair,
  side: Side,
  taps: Int,
) -> Bool {
  require twins.has(pair)

  every action: Text {
    if twins.is_unmatched(pair, side, action) {
      reports(findings, Difference { pair, gap: :extra(side, action) }, taps)
    }
  }
}

spec fn reports_parting(twins: Twins, findings: [Finding], step: Step, taps: Int) -> Bool {
  next = twins.after(step.from, step.tap) else return true
  twins.are_in_step(next) or reports(findings, parting(twins, step, next), taps)
}

spec fn reports_partings(twins: Twins, findings: [Finding], from: Pair, taps: Int) -> Bool {
  every tap: Tap { reports_parting(twins, findings, Step { from, tap }, taps) }
}

spec fn reports_all_at(twins: Twins, findings: [Finding], pair: Pair, taps: Int) -> Bool {
  if not (twins.has(pair) and twins.are_in_step(pair)) { return true }
  reports_extras(twins, findings, pair, :left, taps)
    and reports_extras(twins, findings, pair, :right, taps)
    and reports_partings(twins, findings, pair, taps + 1)
}

// A route that's shorter than the first finding's stays on screens that are alike.
proof fn is_alike_until_a_finding(comparison: Comparison, route: [Move]) {
  spec twins = comparison.walk.twins
  claim if twins.replay(route) is some(pair) {
    (comparison.findings.first() is some(first) and first.route.size <= route.size)
      or (keeps_in_step(twins, route) and twins.are_alike(pair))
  }

  if not route.is_empty() {
    is_alike_until_a_finding(comparison, route[..route.size - 1])
  }

  pair = twins.replay(route) else return
  if keeps_in_step(twins, route) and not twins.are_alike(pair) {
    none_is_missed(comparison, route, difference_at(twins, route, pair))
  }
}

// Screens that aren't alike have a difference that can be named.
spec fn difference_at(twins: Twins, route: [Move], pair: Pair) -> Difference {
  require twins.replay(route) == pair and not twins.are_alike(pair)
  claim leads_to(twins, route, result)

  if not twins.are_in_step(pair) { return parting(twins, last_step(twins, route), pair) }
  (left, right) = (twins.screen(:left, pair), twins.screen(:right, pair))
  if left.actions.keys().first_where(name => twins.is_unmatched(pair, :left, name)) is some(name) {
    return Difference { pair, gap: :extra(:left, name) }
  }

  name = right.actions.keys().first_where(name => twins.is_unmatched(pair, :right, name)) else never
  Difference { pair, gap: :extra(:right, name) }
}
