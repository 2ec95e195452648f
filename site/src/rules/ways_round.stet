// Whether a change lets a customer get round a safeguard that's still in the app.
//
// `before` and `after` are the team's app on either side of the change. `earlier` has the screens
// that the customer came through on the route to the difference. To return to one of those is
// usually only to give up.
import ./comparison { Difference }
import ./flow { Flow, ScreenId }
import ./mending { first_screen }
import ./safeguard_buttons { keeps_buttons_short, sends_button_past }
import ./safeguard_counts { Counted, has_no_new_shortcut, lowers_count }
import ./skipping { arrive }
import ./twins { Side }

// Each check is one of README.md's reasons for the warning, under the same name. They overlap, but
// each finds something that the others miss.
pub fn opens_way_round(
  before: Flow,
  after: Flow,
  difference: Difference,
  earlier: Set<ScreenId>,
  team: Side,
) -> Bool {
  claim result or every counted: Counted { has_no_new_shortcut(before, after, counted) }
  claim result or keeps_buttons_short(before, after, earlier)

  // These two follow the difference's own tap. It can lose its safeguard though another button on
  // the same screen has always led round that, so that the screen as a whole gains nothing.
  if changed_tap(before, after, difference, earlier, team) is some(tap) {
    if sends_tap_round(before, after, tap) { return true }
    if takes_tap_away(after, tap, earlier) { return true }
  }

  // This looks at every screen, so it also finds a shortcut that's added beside the guarded tap.
  if before.screens.any((id, _) => adds_link_round(before, after, id, earlier)) { return true }

  // That can't tell which of a safeguard's buttons pass it. It misses a "Cancel" that led to a
  // screen of its own, and takes "Skip" for a retreat if the next screen has "Log out".
  if sends_button_past(before, after, earlier) { return true }

  // The others begin at one screen. This counts from opening the app, so it finds a way round one
  // of several safeguards, even a way that passes another in its place.
  lowers_count(before, after)
}

// The tap on which the apps part ways, or else the opening of the app.
data ChangedTap {
  // The screen that it's made on.
  from: ScreenId?,
  // Where it led before the change, and where it stops now.
  old_first: ScreenId,
  stop: ScreenId,
  // The safeguard that it stopped on, if the correct app shows another kind of screen there.
  old_safeguard: ScreenId?,
  // The screens ahead that it only reached through a safeguard.
  was_guarded: Set<ScreenId>,
}

// Returns none if the difference is an extra action, or if the tap has gone.
fn changed_tap(
  before: Flow,
  after: Flow,
  difference: Difference,
  earlier: Set<ScreenId>,
  team: Side,
) -> ChangedTap? {
  :parting(by, _, _) = difference.gap else return none
  (old_first, first) = (try first_screen(before, by, team), try first_screen(after, by, team))
  ChangedTap {
    from: by.map(step => step.from.on(team)),
    old_first,
    stop: arrive(after, first).screen,
    old_safeguard: difference.own_safeguard(team),
    was_guarded: only_through_safeguards(before, old_first, id => not earlier.has(id))
      .difference(earlier),
  }
}

// The tap now leads, directly or by new steps, to a screen that it only reached through a
// safeguard.
fn sends_tap_round(before: Flow, after: Flow, tap: ChangedTap) -> Bool {
  // Where it stops, even an earlier screen counts. Only routes through the tap's own screen don't.
  only_through_safeguards(before, tap.old_first, id => id != tap.from).has(tap.stop)
    or reached_by_new_steps(before, after, tap.stop).has_any(tap.was_guarded)
}

// The tap led straight to a safeguard, and the customer no longer has to pass that.
fn takes_tap_away(after: Flow, tap: ChangedTap, earlier: Set<ScreenId>) -> Bool {
  safeguard = tap.old_safeguard else return false
  in_front = after.reachable_through(tap.stop, id => id != safeguard and not earlier.has(id))

  // A success message in front of the safeguard would mean that the deed is already done.
  steps = after.reachable_through(tap.stop, id => {
    not earlier.has(id) and after.screens[id].kind != :success
  })

  not steps.has(safeguard) or in_front.has_any(tap.was_guarded)
}

// The screen has a new link to one that it only reached by going on from a safeguard, which may be
// the screen itself.
fn adds_link_round(before: Flow, after: Flow, id: ScreenId, earlier: Set<ScreenId>) -> Bool {
  was = before.screens[id]
  now = after.screens.get(id) else return false
  now.actions.any((action, to) => {
    if was.actions.get(action) is some(old_to) {
      is_way_to_pass = was.kind.is_safeguard()
        and not is_retreat(before, id, arrive(before, old_to).screen, earlier)
      if old_to == to or is_way_to_pass { return false }
    }

    reached_by_new_steps(before, after, arrive(after, to).screen)
      .has_any(only_onward_from_safeguards(before, id, earlier))
  })
}

// Returns the screens that are only reached from `first` through a safeguard, by whichever of its
// buttons.
fn only_through_safeguards(
  flow: Flow,
  first: ScreenId,
  can_pass: fn(ScreenId) -> Bool,
) -> Set<ScreenId> {
  open =
    flow.reachable_through(first, id => can_pass(id) and not flow.screens[id].kind.is_safeguard())
  flow.reachable_through(first, can_pass).difference(open)
}

// This is narrower, since it leaves out the screens that a customer retreats to from a safeguard,
// and those that only they lead to.
fn only_onward_from_safeguards(
  flow: Flow,
  first: ScreenId,
  earlier: Set<ScreenId>,
) -> Set<ScreenId> {
  open = flow.reachable_through(first, id => {
    (id == first or not earlier.has(id)) and not flow.screens[id].kind.is_safeguard()
  })

  var found = Set<ScreenId>()
  for safeguard in open {
    if not flow.screens[safeguard].kind.is_safeguard() { continue }
    if safeguard != first and earlier.has(safeguard) { continue }
    onward = flow.reachable_through(safeguard, id => {
      id == safeguard or not is_retreat(flow, safeguard, id, earlier)
    })

    for id in onward {
      if not open.has(id) and not is_retreat(flow, safeguard, id, earlier) { found.add(id) }
    }
  }

  found
}

// To go from a safeguard to itself, to an earlier screen or to one that leads to it isn't to pass
// it.
fn is_retreat(flow: Flow, safeguard: ScreenId, to: ScreenId, earlier: Set<ScreenId>) -> Bool {
  to == safeguard
    or earlier.has(to)
    or flow.screens[to].actions.any((_, next) => arrive(flow, next).screen == safeguard)
}

// Returns the screens that are reached from `first` through new ones that aren't safeguards.
fn reached_by_new_steps(before: Flow, after: Flow, first: ScreenId) -> Set<ScreenId> {
  after.reachable_through(first, id => {
    not before.screens.has(id) and not after.screens[id].kind.is_safeguard()
  })
}
