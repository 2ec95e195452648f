// Where a tap's skipped screens belong, when a change adds a safeguard on that tap or removes one.
// The comparison can't see them, so it would accept a confirmation that comes after the payment.
//
// A notice here is any skipped screen. Where the page can't tell the answer, a function returns
// none.
import ./comparison { Comparison, Finding }
import ./flow { Flow, Screen, ScreenId }
import ./mending { first_screen }
import ./playback { earlier_screens }
import ./skipping { Arrival, arrive, dismissal }
import ./twins { Side, Tap, Twins }

// One app's side of a tap on which the apps part ways. `earlier` has the screens that the customer
// has come through, and `matched` those that the walk found a counterpart for.
pub type PartingTap {
  twins: read Twins,
  side: Side,
  pub readonly arrival: Arrival,
  earlier: Set<ScreenId>,
  matched: Set<ScreenId>,
}

pub fn PartingTap.new(comparison: Comparison, finding: Finding, side: Side) -> PartingTap {
  twins = comparison.walk.twins
  var in_step = Set.of(comparison.walk.visits.keys())
  for it in comparison.findings {
    if it.difference.gap is :parting(_, _, _) { in_step.swap_remove(it.difference.pair) }
  }

  PartingTap {
    twins: comparison.walk.twins,
    side,
    arrival: arrival_at(twins.flow(side), finding, side) else panic("the apps part ways on a tap"),
    earlier: earlier_screens(twins, finding.route, side),
    matched: Set.of(in_step.map(pair => pair.on(side))),
  }
}

// Returns what a customer goes through on the tap where the apps part ways, in this version of the
// app.
fn arrival_at(flow: Flow, finding: Finding, side: Side) -> Arrival? {
  :parting(by, _, _) = finding.difference.gap else return none
  arrive(flow, try first_screen(flow, by, side))
}

fn PartingTap.flow(self) -> read Flow { @twins.flow(@side) }

fn PartingTap.skipped(self) -> List<Screen> { @arrival.skipped.map(id => @flow().screens[id]) }

pub fn PartingTap.skips_title_like(self, screen: Screen) -> Bool {
  @skipped().any(it => it.has_title_like(screen))
}

// A tap's steps are the screens that it goes on through, until it comes to one that both apps have
// on some other tap. A safeguard may be a step of several taps.
fn PartingTap.is_step(self, flow: Flow, id: ScreenId) -> Bool {
  not @earlier.has(id) and (not @matched.has(id) or flow.screens[id].kind.is_safeguard())
}

// Returns the safeguards on this tap, if it stopped on `stop` in that version of the app.
fn PartingTap.safeguards(self, flow: Flow, stop: ScreenId) -> Set<ScreenId> {
  flow
    .reachable_through(stop, id => @is_step(flow, id))
    .filter(id => flow.screens[id].kind.is_safeguard() and (id == stop or not @earlier.has(id)))
}

pub fn PartingTap.gains_safeguard(self, after: Flow, stop: ScreenId) -> Bool {
  not @safeguards(@flow(), @arrival.screen).has_all(@safeguards(after, stop))
}

fn PartingTap.loses_safeguard(self, after: Flow, stop: ScreenId) -> Bool {
  not @safeguards(after, stop).has_all(@safeguards(@flow(), @arrival.screen))
}

// A button, and what a customer goes through on pressing it.
pub data Button { screen: ScreenId, action: Text, arrival: Arrival }

// Returns the buttons of the tap's safeguards and of the steps behind them, short of its `ends`.
fn PartingTap.guarded_buttons(self, flow: Flow, stop: ScreenId, ends: [ScreenId]) -> List<Button> {
  steps = flow
    .reachable_through(stop, id => @is_step(flow, id) and not ends.has(id))
    .filter(id => @is_step(flow, id) and not ends.has(id))
  in_front = flow
    .reachable_through(stop, id => steps.has(id) and not flow.screens[id].kind.is_safeguard())
    .filter(id => not flow.screens[id].kind.is_safeguard())
  steps.difference(in_front).keys().filter(id => arrive(flow, id).screen == id).flat_map(screen => {
    flow.screens[screen].actions.map((action, to) => Button {
      screen,
      action,
      arrival: arrive(flow, to),
    })
  })
}

// Returns the buttons by which a customer gets past this tap's safeguards to one of the `ends`,
// where the other app gets by the skipped screens `others`. There's at least one, and they all go
// the same way. It's none if there's no telling which, since "Cancel" often stops where "Send"
// does.
pub fn PartingTap.buttons_past(self, ends: [ScreenId], others: [Screen]) -> List<Button>? {
  buttons = @guarded_buttons(@flow(), @arrival.screen, ends)
  by_title = @buttons_that_show(buttons, screen => others.any(it => it.has_title_like(screen)))
  found = try (by_title
    else @buttons_that_show(buttons, screen => is_same_outcome_as_any(screen, others))
    else @guess_buttons_past(buttons, ends, others))
  do_agree = found.all(it => it.arrival == found[0].arrival and ends.has(it.arrival.screen))
  if do_agree { found } else { none }
}

fn is_same_outcome_as_any(screen: Screen, others: [Screen]) -> Bool {
  screen.kind.is_outcome() and others.any(it => it.kind == screen.kind)
}

// Returns the buttons that skip a wanted screen or stop on one, or none if no button does.
fn PartingTap.buttons_that_show(
  self,
  buttons: [Button],
  is_wanted: fn(Screen) -> Bool,
) -> List<Button>? {
  found = buttons.filter(button => {
    (button.arrival.skipped + [button.arrival.screen]).any(id => is_wanted(@flow().screens[id]))
  })

  if found.is_empty() { none } else { found }
}

// This is for when no screen's title or kind tells the buttons apart. It goes by how their notices
// are dismissed, and failing that, by where they stop.
fn PartingTap.guess_buttons_past(
  self,
  all: [Button],
  ends: [ScreenId],
  others: [Screen],
) -> List<Button>? {
  // A safeguard that both apps have elsewhere may only be on this tap by a wrong link.
  buttons = all.filter(it => not @matched.has(it.screen))
  rejoining = buttons.filter(it => ends.has(it.arrival.screen))
  skipping = rejoining.filter(it => not it.arrival.skipped.is_empty())
  has_like_notice = skipping.any(button => button.arrival.skipped.any(id => {
    others.any(other => @is_dismissed_like(@flow().screens[id], other))
  }))

  if has_like_notice { return skipping }
  [only] = rejoining else return none

  // One that ends on an earlier screen may just give up, unless all the others plainly do.
  is_only_way_on = buttons.all(it => {
    it == only
      or it.screen != only.screen
      or it.arrival.skipped.is_empty()
        and (@earlier.has(it.arrival.screen) or it.arrival.screen == it.screen)
  })

  if is_only_way_on or not @earlier.has(only.arrival.screen) { rejoining } else { none }
}

fn PartingTap.is_dismissed_like(self, own: Screen, other: Screen) -> Bool {
  (some(name), some(other_name)) = (dismissal(own), dismissal(other)) else return false
  tap = Tap.of(@side, name, other_name)
  own.kind == other.kind and @twins.are_paired(tap.left, tap.right)
}

// Returns the skipped screens that this tap has to keep from behind a safeguard, if it now stops on
// `stop`. The list is empty if there's nothing to keep, and it's none if there's no telling.
pub fn PartingTap.notices_to_keep(
  self,
  correct: PartingTap,
  after: Flow,
  stop: ScreenId,
) -> List<ScreenId>? {
  if correct.arrival.skipped.is_empty() or not @loses_safeguard(after, stop) { return [] }
  others = correct.skipped().filter(it => not @skips_title_like(it))
  if @buttons_past([stop], others) is some(buttons) { return buttons[0].arrival.skipped }

  // It doesn't matter which button leads past, so long as the change loses no button's notices.
  ahead = after.reachable_through(stop, id => not @earlier.has(id))
  is_any_dropped = @guarded_buttons(@flow(), @arrival.screen, []).any(button => {
    not @matched.has(button.screen) and not button.arrival.skipped.all(id => ahead.has(id))
  })

  if is_any_dropped { none } else { [] }
}

// Whether a change that leaves the team's app as `after` has a skipped screen on the wrong side of
// a safeguard, or drops one with it. To rework a screen changes every tap that leads to it.
pub fn misplaces_a_notice(comparison: Comparison, after: Flow, team: Side) -> Bool {
  comparison.findings.any(finding => misplaces_at(comparison, finding, after, team))
}

fn misplaces_at(comparison: Comparison, finding: Finding, after: Flow, team: Side) -> Bool {
  (before, model) = (comparison.walk.twins.flow(team), comparison.walk.twins.flow(team.other()))

  // There's no tap to judge if the difference is an extra action, or if the change removes the tap.
  (some(was), some(now), some(wanted)) = (
    arrival_at(before, finding, team),
    arrival_at(after, finding, team),
    arrival_at(model, finding, team.other()),
  ) else return false

  // Most taps have no notice to misplace, or aren't touched by this change.
  has_no_notice = was.skipped.is_empty() and wanted.skipped.is_empty()
  if has_no_notice or is_untouched(before, was, after, now) { return false }

  (own, correct) =
    (PartingTap(comparison, finding, team), PartingTap(comparison, finding, team.other()))
  own.stops_on_former_notice(now)
    or own.may_drop_a_notice(correct, after, now)
    or own.leaves_a_notice_unguarded(correct, after, now)
}

fn is_untouched(before: Flow, was: Arrival, after: Flow, now: Arrival) -> Bool {
  was == now and before.screens[was.screen] == after.screens[now.screen]
}

// A notice whose way back leads to a safeguard isn't skipped once the tap leads straight to it.
fn PartingTap.stops_on_former_notice(self, now: Arrival) -> Bool {
  arrive(@flow(), now.screen).screen != now.screen and not @arrival.skipped.has(now.screen)
}

// The tap loses a safeguard, and with it a notice that should stay, or there's no telling.
fn PartingTap.may_drop_a_notice(self, correct: PartingTap, after: Flow, now: Arrival) -> Bool {
  kept = @notices_to_keep(correct, after, now.screen) else return true
  not kept.all(id => now.skipped.has(id))
}

// The tap gains a safeguard, and one of its notices is wrongly in front of that, or is neither in
// front nor behind.
fn PartingTap.leaves_a_notice_unguarded(
  self,
  correct: PartingTap,
  after: Flow,
  now: Arrival,
) -> Bool {
  if not @gains_safeguard(after, now.screen) { return false }
  behind = @guarded_buttons(after, now.screen, []).flat_map(it => it.arrival.skipped)
  not now.skipped.all(id => @may_keep_in_front(id, correct, now.screen))
    or not @arrival.skipped.all(id => now.skipped.has(id) or behind.has(id))
}

// A notice may stay in front of a new safeguard if the correct app skips one of its title there.
fn PartingTap.may_keep_in_front(self, id: ScreenId, correct: PartingTap, stop: ScreenId) -> Bool {
  notice = @flow().screens[id]
  if correct.skips_title_like(notice) { return true }

  // To correct the kind of a screen that both apps have by title adds no safeguard. So a notice
  // stays in front of that too, unless it's an outcome or the correct app has it somewhere else.
  only_corrects_kind = stop == @arrival.screen
    and @flow().screens[stop].has_title_like(correct.flow().screens[correct.arrival.screen])
  only_corrects_kind and not notice.kind.is_outcome() and correct.flow().find(notice.title) is none
}
