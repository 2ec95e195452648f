// Passing over the screens that only inform.
import ./flow { Flow, ScreenId }

// What a customer goes through on being sent to a screen: the ones that are passed over, in order,
// and then the one where they stop.
pub data Arrival { skipped: List<ScreenId>, screen: ScreenId }

// Returns where a screen leads on to, if it may be passed over. One that offers a choice may not,
// whatever it's marked as, since there's no telling which way a customer would go.
pub fn way_onward(flow: Flow, id: ScreenId) -> ScreenId? {
  claim (result is not none)
    == (flow.screens.get(id) is some(screen) and screen.is_skippable and screen.actions.size == 1)
  claim if result is some(next) { flow.screens[id].actions.values() == [next] }

  screen = try flow.screens.get(id)
  if not screen.is_skippable or screen.actions.size != 1 { return none }
  screen.actions.value_at(0)
}

// Skippable screens that lead round in a ring would never end, so none of those is passed over.
pub fn arrive(flow: Flow, id: ScreenId) -> Arrival {
  claim never panics
  claim if flow.screens.has(id) { flow.screens.has(result.screen) }

  // A confirmation or an identity check is never passed over.
  claim every skipped in result.skipped {
    flow.screens.get(skipped) is some(screen) and screen.kind is not :confirmation | :identity
  }

  // No screen is left out of the account: each one leads straight to the next.
  claim (result.skipped.first() else result.screen) == id
  claim every i, skipped in result.skipped {
    way_onward(flow, skipped) == (result.skipped.get(i + 1) else result.screen)
  }

  var skipped = List<ScreenId>(), screen = id
  for _ in 0..flow.screens.size {
    next = way_onward(flow, screen) else return Arrival { skipped, screen }
    skipped.push(screen)
    screen = next
  }

  Arrival { skipped: [], screen: id }
}
