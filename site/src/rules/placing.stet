// Where a tap's skipped screens belong, when a change adds a safeguard on that tap or removes one.
// The comparison can't see them, so it would accept a confirmation that comes after the payment.
import unicode
import ./comparison { Comparison, Finding }
import ./flow { Flow, Screen, ScreenId }
import ./mending { first_screen }
import ./playback { earlier_screens }
import ./skipping { Arrival, arrive, dismissal }
import ./twins { Side, Tap, Twins }

// One app's side of a tap on which the apps part ways. `earlier` has the screens that the customer
// has come through, and `matched` those that the walk found a counterpart for.
pub type Branch {
  twins: read Twins,
  side: Side,
  pub readonly arrival: Arrival,
  earlier: Set<ScreenId>,
  matched: Set<ScreenId>,
}

pub fn Branch.new(comparison: Comparison, finding: Finding, side: Side) -> Branch {
  twins = comparison.walk.twins
  var in_step = Set.of(comparison.walk.visits.keys())
  for it in comparison.findings {
    if it.difference.gap is :parting(_, _, _) { in_step.swap_remove(it.difference.pair) }
  }

  Branch {
    twins: comparison.walk.twins,
    side,
    arrival: arrival_at(twins.flow(side), finding, side) else panic("the apps part ways on a tap"),
    earlier: earlier_screens(twins, finding.route, side),
    matched: Set.of(in_step.map(pair => pair.on(side))),
  }
}

fn arrival_at(flow: Flow, finding: Finding, side: Side) -> Arrival? {
  :parting(by, _, _) = finding.difference.gap else return none
  arrive(flow, try first_screen(flow, by, side))
}

fn Branch.flow(self) -> read Flow { @twins.flow(@side) }

fn Branch.skipped(self) -> List<Screen> { @arrival.skipped.map(id => @flow().screens[id]) }

pub fn Branch.skips_namesake_of(self, screen: Screen) -> Bool {
  @skipped().any(it => have_one_title(it, screen))
}

fn have_one_title(a: Screen, b: Screen) -> Bool {
  unicode.name_key(a.title) == unicode.name_key(b.title)
}

// A tap's steps are the screens that it goes on through, until it comes to one that both apps have
// on some other tap. A safeguard may be a step of several taps.
fn Branch.is_step(self, flow: Flow, id: ScreenId) -> Bool {
  not @earlier.has(id) and (not @matched.has(id) or flow.screens[id].kind.is_safeguard())
}

// Returns the safeguards on this tap, if it stopped on `stop` in that version of the app.
fn Branch.safeguards(self, flow: Flow, stop: ScreenId) -> Set<ScreenId> {
  flow
    .reachable_through(stop, id => @is_step(flow, id))
    .filter(id => flow.screens[id].kind.is_safeguard() and (id == stop or not @earlier.has(id)))
}

pub fn Branch.gains_safeguard(self, after: Flow, stop: ScreenId) -> Bool {
  not @safeguards(@flow(), @arrival.screen).has_all(@safeguards(after, stop))
}

fn Branch.loses_safeguard(self, after: Flow, stop: ScreenId) -> Bool {
  not @safeguards(after, stop).has_all(@safeguards(@flow(), @arrival.screen))
}

// A button, and what a customer goes through on pressing it.
pub data Button { screen: ScreenId, action: Text, arrival: Arrival }

// Returns the buttons of the tap's safeguards and of the steps behind them, short of its `ends`.
fn Branch.guarded_buttons(self, flow: Flow, stop: ScreenId, ends: [ScreenId]) -> List<Button> {
  steps = flow
    .reachable_through(stop, id => @is_step(flow, id) and not ends.has(id))
    .filter(id => @is_step(flow, id) and not ends.has(id))
  in_front = flow
    .reachable_through(stop, id => steps.has(id) and not flow.screens[id].kind.is_safeguard())
    .filter(id => not flow.screens[id].kind.is_safeguard())
  steps.difference(in_front).keys().filter(id => arrive(flow, id).screen == id).flat_map(screen => {
    flow.screens[screen].actions.map((action, to) => Button {
      screen,
      action,
      arrival: arrive(flow, to),
    })
  })
}

// Returns the buttons by which a customer gets past this tap's safeguards to one of the `ends`,
// where the other app gets by the skipped screens `others`. It's empty if there's no telling which
// those are, since "Cancel" often stops on the same screen as "Send".
pub fn Branch.ways_past(self, ends: [ScreenId], others: [Screen]) -> List<Button> {
  buttons = @guarded_buttons(@flow(), @arrival.screen, ends)
  var found = @showing(buttons, screen => others.any(it => have_one_title(it, screen)))
  if found.is_empty() {
    found = @showing(
      buttons,
      screen => screen.kind.is_outcome() and others.any(it => it.kind == screen.kind),
    )
  }

  // A safeguard that both apps have elsewhere may only be on this tap by a wrong link.
  if found.is_empty() {
    found = @likeliest(buttons.filter(it => not @matched.has(it.screen)), ends, others)
  }

  if found.all(it => it.arrival == found[0].arrival and ends.has(it.arrival.screen)) {
    found
  } else {
    []
  }
}

fn Branch.showing(self, buttons: [Button], is_wanted: fn(Screen) -> Bool) -> List<Button> {
  buttons.filter(button => {
    (button.arrival.skipped + [button.arrival.screen]).any(id => is_wanted(@flow().screens[id]))
  })
}

// This is for when no screen's title or kind tells the buttons apart.
fn Branch.likeliest(self, buttons: [Button], ends: [ScreenId], others: [Screen]) -> List<Button> {
  rejoining = buttons.filter(it => ends.has(it.arrival.screen))
  skipping = rejoining.filter(it => not it.arrival.skipped.is_empty())
  is_like = skipping.any(button => button.arrival.skipped.any(id => {
    others.any(other => @is_dismissed_like(@flow().screens[id], other))
  }))

  if is_like { return skipping }
  [only] = rejoining else return []

  // One that ends on an earlier screen may just give up, unless all the others plainly do.
  is_only_way_on = buttons.all(it => {
    it == only
      or it.screen != only.screen
      or it.arrival.skipped.is_empty()
        and (@earlier.has(it.arrival.screen) or it.arrival.screen == it.screen)
  })

  if is_only_way_on or not @earlier.has(only.arrival.screen) { rejoining } else { [] }
}

fn Branch.is_dismissed_like(self, own: Screen, other: Screen) -> Bool {
  (some(name), some(other_name)) = (dismissal(own), dismissal(other)) else return false
  tap = Tap.of(@side, name, other_name)
  own.kind == other.kind and @twins.are_paired(tap.left, tap.right)
}

// Returns the skipped screens that this tap has to keep from behind a safeguard, if it now stops on
// `stop`. It's none if there's no telling which.
pub fn Branch.to_keep(self, correct: Branch, after: Flow, stop: ScreenId) -> List<ScreenId>? {
  if correct.arrival.skipped.is_empty() or not @loses_safeguard(after, stop) { return [] }
  others = correct.skipped().filter(it => not @skips_namesake_of(it))
  if @ways_past([stop], others).first() is some(button) { return button.arrival.skipped }

  ahead = after.reachable_through(stop, id => not @earlier.has(id))
  is_any_dropped = @guarded_buttons(@flow(), @arrival.screen, []).any(button => {
    not @matched.has(button.screen) and not button.arrival.skipped.all(id => ahead.has(id))
  })

  if is_any_dropped { none } else { [] }
}

// Whether a change that leaves the team's app as `after` has a skipped screen on the wrong side of
// a safeguard, or drops one with it. To rework a screen changes every tap that leads to it.
pub fn misplaces_a_notice(comparison: Comparison, after: Flow, team: Side) -> Bool {
  comparison.findings.any(finding => misplaces_at(comparison, finding, after, team))
}

fn misplaces_at(comparison: Comparison, finding: Finding, after: Flow, team: Side) -> Bool {
  (before, model) = (comparison.walk.twins.flow(team), comparison.walk.twins.flow(team.other()))
  (some(was), some(now), some(wanted)) = (
    arrival_at(before, finding, team),
    arrival_at(after, finding, team),
    arrival_at(model, finding, team.other()),
  ) else return false
  if was.skipped.is_empty() and wanted.skipped.is_empty() { return false }
  if was == now and before.screens[was.screen] == after.screens[now.screen] { return false }

  // A notice that goes back to a safeguard isn't skipped once the tap leads straight to it.
  is_notice = arrive(before, now.screen).screen != now.screen
  if is_notice and not was.skipped.has(now.screen) { return true }

  (own, correct) = (Branch(comparison, finding, team), Branch(comparison, finding, team.other()))
  kept = own.to_keep(correct, after, now.screen) else return true
  if not kept.all(id => now.skipped.has(id)) { return true }
  if not own.gains_safeguard(after, now.screen) { return false }

  behind = own.guarded_buttons(after, now.screen, []).flat_map(it => it.arrival.skipped)
  not now.skipped.all(id => own.may_keep_in_front(id, correct, now.screen))
    or not was.skipped.all(id => now.skipped.has(id) or behind.has(id))
}

// To correct the kind of a screen that both apps have by title adds none. So a notice stays in
// front of that too, unless it's an outcome or the correct app has it somewhere else.
fn Branch.may_keep_in_front(self, id: ScreenId, correct: Branch, stop: ScreenId) -> Bool {
  notice = @flow().screens[id]
  correct.skips_namesake_of(notice)
    or stop == @arrival.screen
      and have_one_title(@flow().screens[stop], correct.flow().screens[correct.arrival.screen])
      and not notice.kind.is_outcome()
      and correct.flow().find(notice.title) is none
}
