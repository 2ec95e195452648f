// Whether a change sends one of a safeguard's own buttons past it, as when "Cancel" is made to pay.
//
// `earlier` has the screens that the customer came through on the route to the difference.
import ./flow { Flow, Journey, ScreenId }
import ./skipping { arrive }

// Another of the safeguard's buttons leads to `end`, at once or later, without coming to any of the
// screens on the customer's `route` up to it.
pub spec fn is_past(
  flow: Flow,
  safeguard: ScreenId,
  button: Text,
  route: [ScreenId],
  end: ScreenId,
) -> Bool {
  any other, to in flow.screens[safeguard].actions {
    other != button and flow.can_avoid(to, route, end)
  }
}

// No button that's added to one of the app's safeguards, or redirected there, leads past it, either
// directly or by screens that are new or skipped.
pub spec fn keeps_buttons_short(before: Flow, after: Flow, earlier: Set<ScreenId>) -> Bool {
  every id, was in before.screens {
    if was.kind is :confirmation | :identity and after.screens.get(id) is some(now) {
      every button, to in now.actions {
        was.actions.get(button) == to
          or stays_short(before, after, id, button, to, route_up_to(id, earlier))
      }
    }
  }
}

pub spec fn stays_short(
  before: Flow,
  after: Flow,
  safeguard: ScreenId,
  button: Text,
  to: ScreenId,
  route: [ScreenId],
) -> Bool {
  every way: Journey {
    every end: ScreenId {
      if after.has_way(to, way.screens, end) and are_new_or_skipped(before, after, way.screens) {
        not is_past(before, safeguard, button, route, end)
      }
    }
  }
}

pub spec fn are_new_or_skipped(before: Flow, after: Flow, ids: [ScreenId]) -> Bool {
  every id, _ in after.screens { not ids.has(id) or is_new_or_skipped(before, after, id) }
}

fn is_new_or_skipped(before: Flow, after: Flow, id: ScreenId) -> Bool {
  not before.screens.has(id) or arrive(after, id).screen != id
}

// Returns the screens that the customer came through before they first got to this safeguard, and
// then the safeguard itself.
fn route_up_to(safeguard: ScreenId, earlier: Set<ScreenId>) -> List<ScreenId> {
  earlier.keys()[..earlier.position(safeguard) else earlier.size] + [safeguard]
}

pub fn sends_button_past(before: Flow, after: Flow, earlier: Set<ScreenId>) -> Bool {
  claim result or keeps_buttons_short(before, after, earlier)

  before.screens.any((id, was) => {
    was.kind.is_safeguard()
      and after.screens.get(id) is some(now)
      and now.actions.any((button, to) => {
        was.actions.get(button) != to
          and leads_past(before, after, id, button, to, route_up_to(id, earlier))
      })
  })
}

fn leads_past(
  before: Flow,
  after: Flow,
  safeguard: ScreenId,
  button: Text,
  to: ScreenId,
  route: [ScreenId],
) -> Bool {
  require before.screens.has(safeguard) and after.screens.has(to)
  claim result or stays_short(before, after, safeguard, button, to, route)

  past = reached_by_other_buttons(before, safeguard, button, route)
  stops = after.screens.keys().filter(id => not is_new_or_skipped(before, after, id))
  steps = after.reachable_without(to, stops)
  prove every way: Journey {
    every end: ScreenId {
      if after.has_way(to, way.screens, end) and are_new_or_skipped(before, after, way.screens) {
        end == to or any step in steps { after.screens[step].actions.values().has(end) }
      }
    }
  } by {
    last_step_avoids(after, to, stops, way.screens, end)
  }

  past.has(to) or steps.any(id => after.screens[id].actions.any((_, next) => past.has(next)))
}

fn reached_by_other_buttons(
  flow: Flow,
  safeguard: ScreenId,
  button: Text,
  route: [ScreenId],
) -> Set<ScreenId> {
  require flow.screens.has(safeguard)
  claim every id: ScreenId {
    result.has(id) == is_past(flow, safeguard, button, route, id)
  }

  var past = Set<ScreenId>()
  screen = flow.screens[safeguard]
  for other, to in screen.actions {
    invariant every id: ScreenId {
      past.has(id) == any done, first in screen.actions {
        not _rest.has(done) and done != button and flow.can_avoid(first, route, id)
      }
    }

    if other != button { past.add_all(flow.reachable_without(to, route)) }
  }

  past
}

proof fn last_step_avoids(
  flow: Flow,
  first: ScreenId,
  avoided: [ScreenId],
  earlier: [ScreenId],
  end: ScreenId,
) {
  claim if flow.has_way(first, earlier, end)
      and earlier.all(id => not avoided.has(id))
      and earlier.last() is some(last) {
    flow.can_avoid(first, avoided, last)
  }
}
