// Passing over the screens that only inform.
import ./flow { Flow, Journey, Screen, ScreenId }

// What a customer goes through on being sent to a screen: the ones that are passed over, in order,
// and then the one where they stop.
pub data Arrival { skipped: List<ScreenId>, screen: ScreenId }

// Returns the action by which a screen may be passed over. One that offers a choice has none,
// whatever it's marked as, since there's no telling which way a customer would go.
pub fn dismissal(screen: Screen) -> Text? {
  claim (result is not none) == is_notice(screen)
  claim if result is some(name) { screen.actions.has(name) and screen.way_back != name }

  way_back = screen.way_back else {
    if not screen.is_skippable or screen.actions.size != 1 { return none }
    return screen.actions.key_at(0)
  }

  if not screen.can_go_back_by(way_back) { return none }
  screen.actions.key_at(if screen.actions.key_at(0) == way_back { 1 } else { 0 })
}

// It's marked, and has exactly one action, or two of which one was chosen as its way back.
pub spec fn is_notice(screen: Screen) -> Bool {
  screen.is_skippable and match screen.way_back {
    none => screen.actions.size == 1
    some(way_back) => screen.actions.size == 2 and screen.actions.has(way_back)
  }
}

// However a customer gets to this screen from opening the app, they've already come through the
// `earlier` one, which is another.
pub spec fn comes_after(flow: Flow, id: ScreenId, earlier: ScreenId) -> Bool {
  opaque

  earlier != id and every way: Journey {
    not flow.has_way(flow.start, way.screens, id) or way.screens.has(earlier)
  }
}

// Whether the action that was chosen as this screen's way back, if any, really goes back. No route
// takes a skipped screen's way back, so one that led anywhere else would go unchecked.
pub fn can_only_go_back(flow: Flow, id: ScreenId) -> Bool {
  require flow.screens.has(id)
  claim result == every name, to in flow.screens[id].actions {
    flow.screens[id].way_back != name or comes_after(flow, id, to)
  }

  screen = flow.screens[id]
  way_back = screen.way_back else return true
  earlier = screen.actions.get(way_back) else return true
  if earlier == id or id == flow.start { return false }

  // This is asked on every tap that leads to a notice, and most have only the one way in.
  flow.screens.all((from, it) => from == earlier or not it.actions.any((_, to) => to == id))
    or not flow.reachable_without(flow.start, [earlier]).has(id)
}

// Returns where a screen leads on to, if it may be passed over.
pub fn way_onward(flow: Flow, id: ScreenId) -> ScreenId? {
  claim (result is not none)
    == (flow.screens.get(id) is some(screen) and is_notice(screen) and can_only_go_back(flow, id))
  claim if result is some(next) {
    every name, to in flow.screens[id].actions { flow.screens[id].way_back == name or to == next }
  }

  // Until a way back is chosen, only a screen's one action leads on.
  claim if result is some(next) and flow.screens[id].way_back is none {
    flow.screens[id].actions.values() == [next]
  }

  screen = try flow.screens.get(id)
  onward = screen.actions[try dismissal(screen)]
  if can_only_go_back(flow, id) { onward } else { none }
}

// Each of these screens may be passed over, but only on to another of them.
pub spec fn is_endless(flow: Flow, ids: [ScreenId]) -> Bool {
  every id in ids { way_onward(flow, id) is some(next) and ids.has(next) }
}

pub spec fn leads_into_ring(flow: Flow, id: ScreenId) -> Bool {
  any ids: List<ScreenId> { ids.has(id) and is_endless(flow, ids) }
}

// Skippable screens that lead round in a ring would never end, so none of those is passed over.
pub fn arrive(flow: Flow, id: ScreenId) -> Arrival {
  claim never panics
  claim terminates
  claim if flow.screens.has(id) { flow.screens.has(result.screen) }

  // A confirmation or an identity check is never passed over.
  claim every skipped in result.skipped {
    flow.screens.get(skipped) is some(screen) and screen.kind is not :confirmation | :identity
  }

  // Whatever a customer presses on a screen that's passed over, they either go on as the comparison
  // does, or return to a screen that they've already come through.
  claim every i, skipped in result.skipped {
    every _, to in flow.screens[skipped].actions {
      to == (result.skipped.get(i + 1) else result.screen) or comes_after(flow, skipped, to)
    }
  }

  // No screen is left out of the account: each one leads straight to the next.
  claim (result.skipped.first() else result.screen) == id
  claim every i, skipped in result.skipped {
    way_onward(flow, skipped) == (result.skipped.get(i + 1) else result.screen)
  }

  // Marked screens do get skipped: nobody stops on a notice, except before a ring.
  claim if leads_into_ring(flow, id) {
    result.skipped.is_empty()
  } else {
    way_onward(flow, result.screen) is none
  }

  var skipped = List<ScreenId>(), screen = id
  for count in 0..flow.screens.size {
    invariant skipped.size == count and (skipped.has(screen) or skipped.all_distinct(it => it))
    invariant every it in skipped {
      way_onward(flow, it) is some(next) and (next == screen or skipped.has(next))
    }

    invariant every ids: List<ScreenId> {
      if ids.has(id) and is_endless(flow, ids) { ids.has(screen) }
    }

    next = way_onward(flow, screen) else return Arrival { skipped, screen }
    skipped.push(screen)
    screen = next
  }

  // As many screens were passed over as the app has, so they must have come round again.
  proof if not skipped.has(screen) { pigeonhole(skipped, it => it, flow.screens.keys()) }

  // Those screens are the ones that show that there's a ring.
  prove is_endless(flow, skipped)

  Arrival { skipped: [], screen: id }
}

// Returns what one phone goes through when this action is tapped, or none if its screen has no such
// action. With no action, the phone stays put.
pub fn arrival_after(flow: Flow, id: ScreenId, action: Text?) -> Arrival? {
  name = action else return Arrival { skipped: [], screen: id }
  arrive(flow, try (try flow.screens.get(id)).actions.get(name))
}

pub fn stop_after(flow: Flow, id: ScreenId, action: Text?) -> ScreenId? {
  arrival_after(flow, id, action)?.screen
}

// Returns the app as the comparison walks it, in which each skipped screen has just one action. A
// screen that isn't skipped keeps both of its actions.
pub fn without_skipped_ways_back(flow: Flow) -> Flow {
  claim flow.has_way_back() or identical(result, flow)

  without_ways_back_on(flow, id => arrive(flow, id).screen != id)
}

// This also takes the way back from a screen that isn't skipped.
pub fn without_any_way_back(flow: Flow) -> Flow {
  claim flow.has_way_back() or identical(result, flow)

  without_ways_back_on(flow, _ => true)
}

fn without_ways_back_on(flow: Flow, loses_it: fn(ScreenId) -> Bool) -> Flow {
  claim flow.has_way_back() or identical(result, flow)

  var onward = copy flow
  for id, screen in flow.screens {
    way_back = screen.way_back else continue
    if not loses_it(id) { continue }
    onward.remove_action(id, way_back) catch _ { panic("it's one of the flow's own screens") }
  }

  onward
}

// Returns the app as it would be if each tap, and the opening, led straight to where it stops.
// Nothing leads to the screens that were skipped, and none is marked.
pub fn straightened(flow: Flow) -> Flow {
  stops = Map.of(flow.screens.keys(), id => (id, arrive(flow, id).screen))
  var straight = copy flow
  {
    straight.open_on(stops[flow.start])
    for id, screen in flow.screens {
      straight.set_skippable(id, false)
      for action, to in screen.actions {
        if stops[id] == id and stops[to] != to { straight.link(id, action, stops[to]) }
      }
    }
  } catch _ {
    panic("they're the flow's own screens")
  }

  straight
}
