// Why the counts of safeguards are the fewest that any journey passes.
part of safeguard_counts

spec fn toll(flow: Flow, counted: Counted, id: ScreenId) -> Int {
  if flow.screens.get(id) is some(screen) and is_counted(counted, screen.kind) { 1 } else { 0 }
}

// Each screen that this one leads to has a count that's no higher than the way through this one.
spec fn is_passed_on(
  flow: Flow,
  counted: Counted,
  fewest: Map<ScreenId, Int>,
  id: ScreenId,
) -> Bool {
  (some(screen), some(here)) = (flow.screens.get(id), fewest.get(id)) else return false
  every _, next in screen.actions {
    fewest.get(next) is some(there) and there <= here + toll(flow, counted, id)
  }
}

spec fn is_bounded(
  flow: Flow,
  counted: Counted,
  fewest: Map<ScreenId, Int>,
  earlier: [ScreenId],
  end: ScreenId,
) -> Bool {
  passed = safeguards_passed(flow, counted, earlier, end) else return true
  fewest.get(end) is some(count) and count <= passed
}

proof fn bounds_each_journey(
  flow: Flow,
  counted: Counted,
  fewest: Map<ScreenId, Int>,
  earlier: [ScreenId],
) {
  require fewest.get(flow.start) is some(opening) and opening <= 0
  require every id, _ in fewest { is_passed_on(flow, counted, fewest, id) }
  claim every end, _ in flow.screens { is_bounded(flow, counted, fewest, earlier, end) }

  if not earlier.is_empty() {
    bounds_each_journey(flow, counted, fewest, earlier[..earlier.size - 1])
  }
}

proof fn is_a_way(flow: Flow, counted: Counted, way: Journey, end: ScreenId, at_most: Int) {
  require safeguards_passed(flow, counted, way.screens, end) is some(passed) and passed <= at_most
  claim can_reach_past(flow, counted, end, at_most)
}

proof fn opening_is_reached(flow: Flow, counted: Counted) {
  claim can_reach_past(flow, counted, flow.start, 0)
}

proof fn reaches_onward(flow: Flow, counted: Counted, id: ScreenId, count: Int) {
  require flow.screens.has(id) and can_reach_past(flow, counted, id, count)
  claim every _, next in flow.screens[id].actions {
    can_reach_past(flow, counted, next, count + toll(flow, counted, id))
  }

  prove every way: Journey {
    every _, next in flow.screens[id].actions {
      if safeguards_passed(flow, counted, way.screens, id) is some(passed) and passed <= count {
        can_reach_past(flow, counted, next, count + toll(flow, counted, id))
      }
    }
  } by {
    is_a_way(
      flow,
      counted,
      Journey { screens: way.screens + [id] },
      next,
      count + toll(flow, counted, id),
    )
  }
}
