// Works out how one app has to change, to behave as the other does at one difference.
//
// Which screen stands for which is partly a guess. So the result is only a proposal, and the
// comparison has the last word on it.
import ./comparison { Comparison, Difference }
import ./flow { Flow, ScreenId }
import ./skipping { arrive }
import ./twins { Pair, Side, Twins }
import ./walk { Step }

// `model` is the correct app, and `flow` is the other one as it's being changed. `counterparts` has
// the screen of `flow` that stands for each of the model's, and `spare` are those that stand for
// none yet but might.
type Repair {
  twins: Twins,
  correct: Side,
  model: Flow,
  flow: Flow,
  counterparts: Map<ScreenId, ScreenId>,
  spare: List<ScreenId> = [],
}

// Returns the new flow of the app that isn't correct.
pub fn repaired(comparison: Comparison, difference: Difference, correct: Side) -> Flow {
  var repair = Repair(comparison, correct)
  repair.close(difference) catch _ { panic("a repair only names screens that exist") }
  repair.flow
}

fn Repair.new(comparison: Comparison, correct: Side) -> Repair {
  twins = comparison.walk.twins
  var counterparts = Map<ScreenId, ScreenId>()
  for pair, _ in comparison.walk.visits {
    if twins.are_in_step(pair) and not counterparts.has(pair.on(correct)) {
      counterparts[pair.on(correct)] = pair.on(correct.other())
    }
  }

  Repair {
    twins,
    correct,
    model: twins.flow(correct),
    flow: twins.flow(correct.other()),
    counterparts,
  }
}

fn Repair.close(edit self, difference: Difference) {
  (wanted, shown) = (difference.pair.on(@correct), difference.pair.on(@correct.other()))
  was_reachable = @flow.reachable()
  match difference.gap {
    :extra(side, action) if side == @correct => @copy_action(wanted, shown, action)
    :extra(_, action) => @flow.remove_action(shown, action)
    :parting(by, _, _) => @rejoin(by, wanted, shown)
  }

  is_reachable = @flow.reachable()
  for id in was_reachable {
    if not is_reachable.has(id) { @flow.remove_screen(id) }
  }
}

// The right screen may be one that the app already has, a new one, or the one it shows, reworked.
fn Repair.rejoin(edit self, by: Step?, wanted: ScreenId, shown: ScreenId) {
  taken = Set.of(@counterparts.values())
  for id in @flow.reachable_from(shown) {
    if not taken.has(id) and arrive(@flow, id).screen == id { @spare.push(id) }
  }

  if @is_rough_copy(wanted, shown) { return @rework(wanted, shown) }
  @redirect(by, @counterpart(wanted))
}

// Whether `shown` looks meant to be `wanted`, and not one of the screens that come after it.
fn Repair.is_rough_copy(self, wanted: ScreenId, shown: ScreenId) -> Bool {
  if not @spare.has(shown) or @existing_counterpart(wanted) is not none { return false }
  if @model.screens[wanted].title == @flow.screens[shown].title { return true }

  comes_later = @model.screens[wanted].actions.any((_, next) => {
    @twins.are_in_step(@pair(arrive(@model, next).screen, shown))
  })

  not comes_later and not @twins.taps(@pair(wanted, shown)).is_empty()
}

fn Repair.rework(edit self, wanted: ScreenId, shown: ScreenId) {
  @match_up(wanted, shown)
  @flow.set_kind(shown, @model.screens[wanted].kind)
  pair = @pair(wanted, shown)
  for action in @twins.unmatched(pair, @correct.other()) { @flow.remove_action(shown, action) }
  for action in @twins.unmatched(pair, @correct) { @copy_action(wanted, shown, action) }
}

// A notice that only this way passes through is kept, and it's the notice that leads somewhere new.
fn Repair.redirect(edit self, by: Step?, destination: ScreenId) {
  var link = by.map(step => (step.from.on(@correct.other()), Text(step.tap.on(@correct.other()))))
  first = if link is some((id, action)) { @flow.screens[id].actions[action] } else { @flow.start }
  for notice in arrive(@flow, first).skipped {
    if ways_into(@flow, notice) > 1 { break }
    link = (notice, @flow.screens[notice].actions.key_at(0))
  }

  match link {
    some((id, action)) => @flow.link(id, action, destination)
    none => @flow.open_on(destination)
  }
}

fn ways_into(flow: Flow, id: ScreenId) -> Int {
  actions = flow.screens.values().sum(screen => screen.actions.count((_, to) => to == id))
  if flow.start == id { actions + 1 } else { actions }
}

// The action keeps its name, which pairs it with the original.
fn Repair.copy_action(edit self, from: ScreenId, to: ScreenId, action: Text) {
  destination = @counterpart(arrive(@model, @model.screens[from].actions[action]).screen)

  // allow(slow-guard): The name comes from the model, and is only a few words long.
  @flow.link(to, action, destination)
}

// Copies the screen if the app has nothing like it, and so on for the ones that it leads to.
fn Repair.counterpart(edit self, wanted: ScreenId) -> ScreenId {
  if @existing_counterpart(wanted) is some(id) {
    @match_up(wanted, id)
    return id
  }

  original = copy @model.screens[wanted]
  id = @flow.add_screen(@flow.free_title(original.title), kind: original.kind)
  @match_up(wanted, id)
  for action, _ in original.actions { @copy_action(wanted, id, action) }
  id
}

fn Repair.existing_counterpart(self, wanted: ScreenId) -> ScreenId? {
  if @counterparts.get(wanted) is some(id) { return id }

  before = @twins.flow(@correct.other())
  namesakes = before.screens.keys().filter(id => {
    before.screens[id].title == @model.screens[wanted].title and arrive(before, id).screen == id
  })

  (namesakes + @spare).first_where(id => @twins.are_in_step(@pair(wanted, id)))
}

fn Repair.match_up(edit self, wanted: ScreenId, id: ScreenId) {
  @counterparts[wanted] = id
  @spare.retain(other => other != id)
}

fn Repair.pair(self, in_model: ScreenId, in_flow: ScreenId) -> Pair {
  match @correct {
    :left => Pair { left: in_model, right: in_flow }
    :right => Pair { left: in_flow, right: in_model }
  }
}
