// Works out how one app has to change, to behave as the other does at one difference.
//
// Which screen stands for which is partly a guess. So the result is only a proposal, and the
// comparison has the last word on it.
import ./comparison { Comparison, Difference }
import ./flow { Flow, ScreenId }
import ./placing { PartingTap }
import ./skipping { arrive, without_skipped_ways_back }
import ./twins { Pair, Side, Twins }
import ./walk { Step }

// `model` is the correct app, and `flow` is the other one as it's being changed. `counterparts` has
// the screen of `flow` that stands for each of the model's, and `spare` are those that stand for
// none yet but might. `unreached` are those that nothing leads to, such as one that an earlier
// change left for a later one. `used` are those that have been matched up in this repair.
//
// Only `flow` has its skipped screens' ways back. The guesses leave them out, as the comparison
// does.
type Repair {
  comparison: read Comparison,
  twins: Twins,
  correct: Side,
  model: Flow,
  flow: Flow,
  counterparts: Map<ScreenId, ScreenId>,
  spare: List<ScreenId> = [],
  unreached: List<ScreenId>,
  used: Set<ScreenId> = Set(),
}

// Returns the new flow of the app that isn't correct. A screen that's no longer reached is removed,
// unless it's needed for one of the `others` that the team has to mend.
pub fn repaired(
  comparison: Comparison,
  difference: Difference,
  correct: Side,
  others: [Difference] = [],
) -> Flow {
  var repair = Repair(comparison, correct)
  {
    repair.close(difference)
    repair.remove_cut_off(comparison.walk.twins.flow(correct.other()), others)
  } catch _ {
    panic("a repair only names screens that exist")
  }

  repair.flow
}

fn Repair.new(comparison: Comparison, correct: Side) -> Repair {
  twins = comparison.walk.twins.without_skipped_ways_back()
  var counterparts = Map<ScreenId, ScreenId>()
  for pair, _ in comparison.walk.visits {
    if twins.are_in_step(pair) and not counterparts.has(pair.on(correct)) {
      counterparts[pair.on(correct)] = pair.on(correct.other())
    }
  }

  Repair {
    comparison,
    twins,
    correct,
    model: twins.flow(correct),
    flow: comparison.walk.twins.flow(correct.other()),
    counterparts,
    unreached: unreached_in(twins.flow(correct.other())),
  }
}

fn unreached_in(flow: Flow) -> List<ScreenId> {
  reachable = flow.reachable()
  flow.screens.keys().filter(id => not reachable.has(id))
}

fn Repair.close(edit self, difference: Difference) {
  (wanted, shown) = (difference.pair.on(@correct), difference.pair.on(@correct.other()))
  match difference.gap {
    :extra(side, action) if side == @correct => @copy_action(wanted, shown, action)
    :extra(_, action) => @flow.remove_action(shown, action)
    :parting(by, _, _) => if @rejoin(wanted, shown) is some(id) { @redirect(difference, by, id) }
  }
}

fn Repair.remove_cut_off(edit self, before: Flow, others: [Difference]) {
  already = unreached_in(before)
  cut_off = unreached_in(@flow).filter(id => not already.has(id))
  if cut_off.is_empty() { return }

  var kept = Set<ScreenId>()
  for id in @needed_for(others) {
    if not kept.has(id) { kept.add_all(@flow.reachable_from(id)) }
  }

  for id in cut_off {
    if not kept.has(id) { @flow.remove_screen(id) }
  }
}

// Returns the unreached screens that these repairs would edit or lead to, by trying them on a copy.
fn Repair.needed_for(self, others: [Difference]) -> List<ScreenId> {
  var trial = Repair { ..self, unreached: unreached_in(@flow), used: Set() }
  for other in others {
    (wanted, shown) = (other.pair.on(@correct), other.pair.on(@correct.other()))
    trial.spare = []
    match other.gap {
      :extra(_, _) => {
        trial.used.add(shown)
        trial.close(other)
      }
      :parting(by, _, _) => {
        if by is some(step) { trial.used.add(step.from.on(@correct.other())) }
        _ = trial.rejoin(wanted, shown)
      }
    }
  }

  trial.unreached.filter(id => trial.used.has(id))
}

// The right screen may be one that the app already has, a new one, or the one it shows, reworked.
// Returns where the tap has to lead instead, or none if it can stay as it is.
fn Repair.rejoin(edit self, wanted: ScreenId, shown: ScreenId) -> ScreenId? {
  if @existing_counterpart(wanted) is not none { return @counterpart(wanted) }

  taken = Set.of(@counterparts.values())
  before = @twins.flow(@correct.other())

  // A screen that nothing leads to may be an old draft, so its actions have to bear the guess out.
  strays = @unreached.filter(id => @leads_alike(wanted, id))
  @spare = (before.reachable_from(shown).into_list() + strays).filter(id => {
    not taken.has(id) and arrive(before, id).screen == id
  })

  if not @is_rough_copy(wanted, shown) { return @counterpart(wanted) }
  @rework(wanted, shown)
  none
}

// Whether each tap that the two screens share keeps the apps in step.
fn Repair.leads_alike(self, wanted: ScreenId, id: ScreenId) -> Bool {
  pair = @pair(wanted, id)
  @twins.taps(pair).all(tap => @twins.after(pair, tap) is some(next) and @twins.are_in_step(next))
}

// Whether `shown` looks meant to be `wanted`, and not one of the screens that come after it.
fn Repair.is_rough_copy(self, wanted: ScreenId, shown: ScreenId) -> Bool {
  if not @spare.has(shown) or @existing_counterpart(wanted) is not none { return false }
  if @model.screens[wanted].has_exact_title_of(@flow.screens[shown]) { return true }

  // A safeguard isn't made into a step that belongs in front of it, however many of those there
  // are.
  if @flow.screens[shown].kind.is_safeguard() {
    ahead = @model.reachable_through(wanted, id => not @counterparts.has(id))
    if ahead.any(id => not @counterparts.has(id) and @twins.are_in_step(@pair(id, shown))) {
      return false
    }
  }

  comes_later = @model.screens[wanted].actions.any((_, next) => {
    @twins.are_in_step(@pair(arrive(@model, next).screen, shown))
  })

  not comes_later and not @twins.taps(@pair(wanted, shown)).is_empty()
}

fn Repair.rework(edit self, wanted: ScreenId, shown: ScreenId) {
  @match_up(wanted, shown)
  @flow.set_kind(shown, @model.screens[wanted].kind)
  pair = @pair(wanted, shown)
  for action in @twins.unmatched(pair, @correct.other()) { @flow.remove_action(shown, action) }
  for action in @twins.unmatched(pair, @correct) { @copy_action(wanted, shown, action) }
}

// Makes the difference's tap lead to `stop`. If some of its notices stay in front, it's the last of
// those that leads somewhere new.
fn Repair.redirect(edit self, difference: Difference, by: Step?, stop: ScreenId) {
  team = @correct.other()
  finding =
    @comparison.findings.first_where(it => it.difference == difference) else panic("it was found")
  (own, model) =
    (PartingTap(@comparison, finding, team), PartingTap(@comparison, finding, @correct))
  gains_safeguard = own.gains_safeguard(@flow, stop)

  // If there's no telling which to keep, this keeps none, and `misplaces_a_notice` has the last
  // word.
  kept = own.notices_to_keep(model, @flow, stop) else []
  destination = kept.first() else stop

  // A notice can't stay in front if another tap shares it, since that tap would be redirected too.
  // Nor can it stay in front of a new safeguard, unless the correct app has it there.
  onward = without_skipped_ways_back(@flow)
  notices = own.arrival.skipped
  staying = notices.find_where(id => {
    (gains_safeguard and not model.skips_title_like(@flow.screens[id])) or ways_into(onward, id) > 1
  }) else notices.size

  if gains_safeguard and staying < notices.size {
    @put_behind(model, notices[staying..], own.arrival.screen)
  }

  if notices[..staying].last() is some(last) {
    @flow.link(last, onward.screens[last].actions.key_at(0), destination)
  } else if by is some(step) {
    @flow.link(step.from.on(team), Text(step.tap.on(team)), destination)
  } else {
    @flow.open_on(destination)
  }
}

// Sends the way past the new safeguards through these notices, which lead on to `stop`. A screen
// that's already in use is left alone, since other taps lead to it too. If there's no telling
// which way that is, nothing is sent, and `misplaces_a_notice` refuses the repair.
fn Repair.put_behind(edit self, model: PartingTap, notices: [ScreenId], stop: ScreenId) {
  ends = @counterparts.filter((_, id) => id == stop).keys()
  buttons = model.buttons_past(ends, notices.map(id => @flow.screens[id])) else return
  for button in buttons {
    id = @counterparts.get(button.screen) else continue
    is_in_use = @twins.flow(@correct.other()).screens.has(id) and not @unreached.has(id)
    if not is_in_use and @flow.screens[id].actions.get(button.action) == stop {
      @flow.link(id, button.action, notices[0])
    }
  }
}

fn ways_into(flow: Flow, id: ScreenId) -> Int {
  actions = flow.screens.values().sum(screen => screen.actions.count((_, to) => to == id))
  if flow.start == id { actions + 1 } else { actions }
}

// The action keeps its name, which pairs it with the original.
fn Repair.copy_action(edit self, from: ScreenId, to: ScreenId, action: Text) {
  destination = @counterpart(arrive(@model, @model.screens[from].actions[action]).screen)

  // allow(slow-guard): The name comes from the model, and is only a few words long.
  @flow.link(to, action, destination)
}

// Copies the screen if the app has nothing like it, and so on for the ones that it leads to. One
// with the same title that nothing leads to is reworked, so that the app doesn't end up with both.
fn Repair.counterpart(edit self, wanted: ScreenId) -> ScreenId {
  if @existing_counterpart(wanted) is some(id) {
    @match_up(wanted, id)
    return id
  }

  // One that's marked as skippable might be passed over once its actions have changed.
  stray = @with_exact_title(wanted)
    .first_where(id => @unreached.has(id) and not @flow.screens[id].is_skippable)
  if stray is some(id) {
    @rework(wanted, id)
    return id
  }

  original = copy @model.screens[wanted]
  id = @flow.add_screen(@flow.free_title(original.title), kind: original.kind)
  @match_up(wanted, id)
  for action, _ in original.actions { @copy_action(wanted, id, action) }
  id
}

fn Repair.existing_counterpart(self, wanted: ScreenId) -> ScreenId? {
  if @counterparts.get(wanted) is some(id) { return id }

  same_title = @with_exact_title(wanted).first_where(id => @twins.are_in_step(@pair(wanted, id)))
  if same_title is some(id) { return id }

  // Any two screens with little but "Back" are in step, so the closest match is the one to take.
  @spare.filter(id => @twins.are_in_step(@pair(wanted, id))).min_by(id => {
    (
      Side.all.sum(side => @twins.unmatched(@pair(wanted, id), side).size),
      not @leads_alike(wanted, id),
    )
  })
}

fn Repair.with_exact_title(self, wanted: ScreenId) -> List<ScreenId> {
  before = @twins.flow(@correct.other())
  before.screens.keys().filter(id => {
    before.screens[id].has_exact_title_of(@model.screens[wanted])
      and arrive(before, id).screen == id
  })
}

fn Repair.match_up(edit self, wanted: ScreenId, id: ScreenId) {
  @counterparts[wanted] = id
  @used.add(id)
  @spare.retain(other => other != id)
}

fn Repair.pair(self, in_model: ScreenId, in_flow: ScreenId) -> Pair {
  Pair.of(@correct, in_model, in_flow)
}
