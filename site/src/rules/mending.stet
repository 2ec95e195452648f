// Tries a proposed repair, and only lets it through if the taps that it touches then work, their
// skipped screens are in the right places, and no screens that were alike then differ.
import ./comparison { Comparison, Difference, has_parting_of, last_step, lists_each_parting }
import ./flow { Flow, ScreenId }
import ./placing { misplaces_a_notice }
import ./repair { repaired }
import ./skipping { arrive, dismissal }
import ./twins { Move, Side, Twins }
import ./walk { Step, keeps_in_step }

// Returns how the apps compare once the team has made its change, or none if the page can't work
// one out.
pub fn mended(
  comparison: Comparison,
  difference: Difference,
  team: Side,
  others: [Difference],
) -> Comparison? {
  claim if result is some(after) {
    changed_taps_work(comparison.walk.twins.flow(team), after.walk.twins, team)
  }

  // Two screens that were reached together and were alike stay so, wherever they're still reached.
  claim if result is some(after) {
    every pair, _ in after.walk.visits {
      if comparison.walk.visits.has(pair) and comparison.walk.twins.are_alike(pair) {
        after.walk.twins.are_alike(pair)
      }
    }
  }

  // Only this team's app changes, and the result is a fresh comparison.
  claim if result is some(after) {
    only_changes(team, comparison.walk.twins, after.walk.twins)
      and identical(after, Comparison(after.walk.twins))
  }

  var twins = copy comparison.walk.twins
  edit flow = twins.flow(team)
  flow = repaired(comparison, difference, team.other(), others: others)
  if misplaces_a_notice(comparison, flow, team) { return none }
  after = Comparison(twins)
  if parts_on_a_changed_tap(comparison.walk.twins.flow(team), after, team) { return none }
  if spoils_a_match(comparison, after) { return none }
  after
}

// A wrong link can put a screen beside a stranger, and to make it like that one would break it.
fn spoils_a_match(before: Comparison, after: Comparison) -> Bool {
  after.walk.visits.any((pair, _) => {
    before.walk.visits.has(pair)
      and after.walk.twins.differ(pair)
      and not before.walk.twins.differ(pair)
  })
}

pub spec fn only_changes(team: Side, before: Twins, after: Twins) -> Bool {
  identical(after.flow(team.other()), before.flow(team.other()))
    and identical(after.pairings, before.pairings)
    and identical(after.bridges, before.bridges)
}

// By whatever route a tap that was added or redirected is reached, the apps are in step after it.
pub spec fn changed_taps_work(before: Flow, twins: Twins, team: Side) -> Bool {
  every route: List<Move> {
    if keeps_in_step(twins, route)
        and twins.replay(route) is some(pair)
        and is_changed(before, twins.flow(team), last_step(twins, route), team) {
      twins.are_in_step(pair)
    }
  }
}

pub fn parts_on_a_changed_tap(before: Flow, after: Comparison, team: Side) -> Bool {
  claim result or changed_taps_work(before, after.walk.twins, team)

  prove every route: List<Move> { has_parting_of(after, route) } by {
    lists_each_parting(after, route)
  }

  after.findings.any(finding => {
    finding.difference.gap is :parting(by, _, _)
      and is_changed(before, after.walk.twins.flow(team), by, team)
  })
}

// Whether a tap, or else the opening of the app, has a new link of its own or in a notice that it
// passes.
fn is_changed(before: Flow, after: Flow, by: Step?, team: Side) -> Bool {
  first = first_screen(after, by, team) else return false
  first != first_screen(before, by, team) or arrive(after, first).skipped.any(notice => {
    action = dismissal(after.screens[notice]) else never
    before.screens.get(notice)?.actions.get(action) != after.screens[notice].actions[action]
  })
}

// Returns the screen that a tap leads to, or that the app opens on, before any notice is skipped.
pub fn first_screen(flow: Flow, by: Step?, team: Side) -> ScreenId? {
  step = by else return flow.start
  (try flow.screens.get(step.from.on(team))).actions.get(step.tap.on(team))
}
