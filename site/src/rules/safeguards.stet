// Whether a change weakens a confirmation or an identity check.
import ./comparison { Comparison, Difference, Finding }
import ./flow { Flow, Journey, ScreenId }
import ./mending { first_screen }
import ./placing { misplaces_a_notice }
import ./playback { earlier_screens }
import ./repair { repaired }
import ./safeguard_counts { Counted, can_reach, has_no_new_shortcut, in_reach, lowers_count }
import ./skipping { arrive, straightened, without_any_way_back, without_skipped_ways_back }
import ./twins { Pair, Side, Twins }

pub spec fn keeps_safeguards(before: Flow, after: Flow) -> Bool {
  every id, screen in before.screens {
    if screen.kind is :confirmation | :identity { after.screens.get(id)?.kind == screen.kind }
  }
}

// Being listed isn't enough: a customer can still get to each safeguard that they could before.
pub spec fn keeps_safeguards_in_reach(before: Flow, after: Flow) -> Bool {
  every id, screen in before.screens {
    if screen.kind is :confirmation | :identity and can_reach(before, :both, id) {
      can_reach(after, :both, id)
    }
  }
}

pub spec fn is_cut_off(before: Flow, after: Flow, id: ScreenId) -> Bool {
  before.screens.get(id) is some(screen)
    and screen.kind is :confirmation | :identity
    and can_reach(before, :both, id)
    and not can_reach(after, :both, id)
}

// Returns a safeguard and the screens that the customer came through before they first got to it.
fn short_of(safeguard: ScreenId, earlier: Set<ScreenId>) -> List<ScreenId> {
  earlier.keys()[..earlier.position(safeguard) else earlier.size] + [safeguard]
}

// Another of the safeguard's buttons leads to `end`, at once or later, without coming to any of the
// screens that are `short` of it.
pub spec fn is_past(
  flow: Flow,
  safeguard: ScreenId,
  button: Text,
  short: [ScreenId],
  end: ScreenId,
) -> Bool {
  any other, to in flow.screens[safeguard].actions {
    other != button and flow.can_avoid(to, short, end)
  }
}

// No button that's added to one of the app's safeguards, or redirected there, leads past it, either
// directly or by screens that are new or skipped.
pub spec fn keeps_buttons_short(before: Flow, after: Flow, earlier: Set<ScreenId>) -> Bool {
  every id, was in before.screens {
    if was.kind is :confirmation | :identity and after.screens.get(id) is some(now) {
      every button, to in now.actions {
        was.actions.get(button) == to
          or stays_short(before, after, id, button, to, short_of(id, earlier))
      }
    }
  }
}

pub spec fn stays_short(
  before: Flow,
  after: Flow,
  safeguard: ScreenId,
  button: Text,
  to: ScreenId,
  short: [ScreenId],
) -> Bool {
  every way: Journey {
    every end: ScreenId {
      if after.has_way(to, way.screens, end) and are_new_or_skipped(before, after, way.screens) {
        not is_past(before, safeguard, button, short, end)
      }
    }
  }
}

pub spec fn are_new_or_skipped(before: Flow, after: Flow, ids: [ScreenId]) -> Bool {
  every id, _ in after.screens { not ids.has(id) or is_new_or_skipped(before, after, id) }
}

fn is_new_or_skipped(before: Flow, after: Flow, id: ScreenId) -> Bool {
  not before.screens.has(id) or arrive(after, id).screen != id
}

// `before` and `after` are the team's app on either side of its change for this finding.
pub fn weakens(before: Flow, after: Flow, twins: Twins, finding: Finding, team: Side) -> Bool {
  // No safeguard is removed, or turned into another kind of screen, without a warning.
  claim result or keeps_safeguards(before, after)

  // Nor is a way round one opened, even if that way has a safeguard of the other kind.
  claim result or every counted: Counted { has_no_new_shortcut(before, after, counted) }

  // That holds too for a customer who takes no way back.
  claim result or every counted: Counted {
    has_no_new_shortcut(without_any_way_back(before), without_any_way_back(after), counted)
  }

  // Nor is a safeguard's own button sent on past it.
  claim result or keeps_buttons_short(before, after, earlier_screens(twins, finding.route, team))

  if loses_safeguard(before, before, after) { return true }
  earlier = earlier_screens(twins, finding.route, team)
  if goes_round(before, after, finding.difference, earlier, team) { return true }

  // An edit to a notice's link is a change to each tap that goes through that notice.
  if before.has_marked_screen()
      and goes_round(straightened(before), straightened(after), finding.difference, earlier, team) {
    return true
  }

  if not before.has_way_back() and not after.has_way_back() { return false }

  // A way back could pass for a way round that was always there, and so hide a new one.
  (was, now) = (without_any_way_back(before), without_any_way_back(after))
  if goes_round(was, now, finding.difference, earlier, team) { return true }

  // A safeguard that only a way back leads to is kept, but nobody has to pass it any more.
  stranded = before.reachable().difference(was.reachable())
  after.reachable()
    .difference(now.reachable())
    .any(id => after.screens[id].kind.is_safeguard() and not stranded.has(id))
}

fn goes_round(
  before: Flow,
  after: Flow,
  difference: Difference,
  earlier: Set<ScreenId>,
  team: Side,
) -> Bool {
  claim result or every counted: Counted { has_no_new_shortcut(before, after, counted) }
  claim result or keeps_buttons_short(before, after, earlier)

  sends_tap_round(before, after, difference, earlier, team)
    or sends_button_past(before, after, earlier)
    or before.screens.any((id, _) => links_round(before, after, id, earlier))
    or lowers_count(before, after)
}

// Whether one of the `original` app's safeguards is still there `before`, and not `after`.
pub fn loses_safeguard(original: Flow, before: Flow, after: Flow) -> Bool {
  original.screens.any((id, was) => {
    was.kind.is_safeguard()
      and before.screens.get(id)?.kind == was.kind
      and after.screens.get(id)?.kind != was.kind
  })
}

// Returns the safeguards that a customer can get to `before`, and not `after`.
pub fn cut_off(before: Flow, after: Flow) -> List<ScreenId> {
  claim every id: ScreenId { result.has(id) == is_cut_off(before, after, id) }

  (could, can) = (in_reach(before), in_reach(after))
  before.screens.keys().filter(id => {
    before.screens[id].kind.is_safeguard() and could.has(id) and not can.has(id)
  })
}

// This is for a change that can't be worked out. Whatever the team does, it has to drop the
// safeguard that its app shows here, unless the correct app only comes to it later.
pub fn is_at_stake(twins: Twins, finding: Finding, team: Side) -> Bool {
  if would_weaken_but_for_a_notice(twins, finding, team) { return true }
  if not shows_other_safeguard(finding.difference, team) { return false }

  (pair, correct) = (finding.difference.pair, team.other())
  earlier = earlier_screens(twins, finding.route, correct)
  ahead = without_skipped_ways_back(twins.flow(correct))
    .reachable_through(pair.on(correct), id => not earlier.has(id))
  not ahead.any(id => twins.are_in_step(Pair.of(correct, id, pair.on(team))))
}

// A change keeps its warning if the page can't tell where a skipped screen belongs in it.
fn would_weaken_but_for_a_notice(twins: Twins, finding: Finding, team: Side) -> Bool {
  if not twins.flow(team).has_marked_screen() { return false }
  comparison = Comparison(copy twins)
  after = repaired(comparison, finding.difference, team.other())
  misplaces_a_notice(comparison, after, team)
    and weakens(twins.flow(team), after, twins, finding, team)
}

fn shows_other_safeguard(difference: Difference, team: Side) -> Bool {
  :parting(_, left, right) = difference.gap else return false
  left != right and (if team == :left { left } else { right }).is_safeguard()
}

fn sends_tap_round(
  before: Flow,
  after: Flow,
  difference: Difference,
  earlier: Set<ScreenId>,
  team: Side,
) -> Bool {
  :parting(by, _, _) = difference.gap else return false
  (some(old_first), some(first)) =
    (first_screen(before, by, team), first_screen(after, by, team)) else return false
  stop = arrive(after, first).screen
  tapped_on = by.map(step => step.from.on(team))
  if guarded(before, old_first, id => id != tapped_on).has(stop) { return true }

  // New steps can open a way round too.
  behind = guarded(before, old_first, id => not earlier.has(id)).difference(earlier)
  if past_new_steps(before, after, stop).has_any(behind) { return true }
  if not shows_other_safeguard(difference, team) { return false }

  // The tap led straight to a safeguard, which the customer should still have to pass. A
  // success message in front of it would mean that the deed is already done.
  safeguard = difference.pair.on(team)
  in_front = after.reachable_through(stop, id => id != safeguard and not earlier.has(id))
  steps =
    after.reachable_through(stop, id => not earlier.has(id) and after.screens[id].kind != :success)
  not steps.has(safeguard) or in_front.has_any(behind)
}

fn sends_button_past(before: Flow, after: Flow, earlier: Set<ScreenId>) -> Bool {
  claim result or keeps_buttons_short(before, after, earlier)

  before.screens.any((id, was) => {
    was.kind.is_safeguard()
      and after.screens.get(id) is some(now)
      and now.actions.any((button, to) => {
        was.actions.get(button) != to
          and leads_past(before, after, id, button, to, short_of(id, earlier))
      })
  })
}

fn leads_past(
  before: Flow,
  after: Flow,
  safeguard: ScreenId,
  button: Text,
  to: ScreenId,
  short: [ScreenId],
) -> Bool {
  require before.screens.has(safeguard) and after.screens.has(to)
  claim result or stays_short(before, after, safeguard, button, to, short)

  past = screens_past(before, safeguard, button, short)
  stops = after.screens.keys().filter(id => not is_new_or_skipped(before, after, id))
  steps = after.reachable_without(to, stops)
  prove every way: Journey {
    every end: ScreenId {
      if after.has_way(to, way.screens, end) and are_new_or_skipped(before, after, way.screens) {
        end == to or any step in steps { after.screens[step].actions.values().has(end) }
      }
    }
  } by {
    last_step_avoids(after, to, stops, way.screens, end)
  }

  past.has(to) or steps.any(id => after.screens[id].actions.any((_, next) => past.has(next)))
}

fn screens_past(flow: Flow, safeguard: ScreenId, button: Text, short: [ScreenId]) -> Set<ScreenId> {
  require flow.screens.has(safeguard)
  claim every id: ScreenId {
    result.has(id) == is_past(flow, safeguard, button, short, id)
  }

  var past = Set<ScreenId>()
  screen = flow.screens[safeguard]
  for other, to in screen.actions {
    invariant every id: ScreenId {
      past.has(id) == any done, first in screen.actions {
        not _rest.has(done) and done != button and flow.can_avoid(first, short, id)
      }
    }

    if other != button { past.add_all(flow.reachable_without(to, short)) }
  }

  past
}

// Whether a screen has a new link to one that it only reached by passing a safeguard, which may be
// the screen itself.
fn links_round(before: Flow, after: Flow, id: ScreenId, earlier: Set<ScreenId>) -> Bool {
  was = before.screens[id]
  now = after.screens.get(id) else return false
  now.actions.any((action, to) => {
    if was.actions.get(action) is some(old_to) {
      // A safeguard's action is taken to be the way to pass it, unless it went back.
      is_way_to_pass = was.kind.is_safeguard()
        and not is_short_of(before, id, arrive(before, old_to).screen, earlier)
      if old_to == to or is_way_to_pass { return false }
    }

    past_new_steps(before, after, arrive(after, to).screen).has_any(protected(before, id, earlier))
  })
}

// Returns the screens that `first` only reaches by going on from a safeguard, and not back from it.
fn protected(flow: Flow, first: ScreenId, earlier: Set<ScreenId>) -> Set<ScreenId> {
  open = flow.reachable_through(first, id => {
    (id == first or not earlier.has(id)) and not flow.screens[id].kind.is_safeguard()
  })

  var found = Set<ScreenId>()
  for safeguard in open {
    if not flow.screens[safeguard].kind.is_safeguard() { continue }
    if safeguard != first and earlier.has(safeguard) { continue }
    onward = flow.reachable_through(safeguard, id => {
      id == safeguard or not is_short_of(flow, safeguard, id, earlier)
    })

    for id in onward {
      if not open.has(id) and not is_short_of(flow, safeguard, id, earlier) { found.add(id) }
    }
  }

  found
}

// A customer hasn't got past a safeguard while on it, on a screen that leads to it, or further
// back.
fn is_short_of(flow: Flow, safeguard: ScreenId, id: ScreenId, earlier: Set<ScreenId>) -> Bool {
  id == safeguard
    or earlier.has(id)
    or flow.screens[id].actions.any((_, to) => arrive(flow, to).screen == safeguard)
}

// Returns the screens that are reached from `first` through new ones that aren't safeguards.
fn past_new_steps(before: Flow, after: Flow, first: ScreenId) -> Set<ScreenId> {
  after.reachable_through(first, id => {
    not before.screens.has(id) and not after.screens[id].kind.is_safeguard()
  })
}

// Returns the screens that are only reached from `first` by passing a safeguard.
fn guarded(flow: Flow, first: ScreenId, can_pass: fn(ScreenId) -> Bool) -> Set<ScreenId> {
  open =
    flow.reachable_through(first, id => can_pass(id) and not flow.screens[id].kind.is_safeguard())
  flow.reachable_through(first, can_pass).difference(open)
}

proof fn last_step_avoids(
  flow: Flow,
  first: ScreenId,
  avoided: [ScreenId],
  earlier: [ScreenId],
  end: ScreenId,
) {
  claim if flow.has_way(first, earlier, end)
      and earlier.all(id => not avoided.has(id))
      and earlier.last() is some(last) {
    flow.can_avoid(first, avoided, last)
  }
}
