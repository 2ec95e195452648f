// The project, which is saved in the browser, and what's worked out from it.
import storage
import extra/undo
import widgets/toasts
import ./rules/bridges { Bridge }
import ./rules/changes { Change }
import ./rules/comparison { Comparison, Difference }
import ./rules/example { example_twins }
import ./rules/flow { Flow, Name }
import ./rules/pairing
import ./rules/project { Project, Ruling }
import ./rules/renaming { Action }
import ./rules/shipping
import ./rules/stage { Stage }
import ./rules/twins { Side, Tap }

var history = undo.History<Project>.new(max_steps: 200)

// The reasons that are being written, which wait here while the analyst looks at something else.
pub var drafts = Map<Difference, Text>()

// Undo would erase another tab's work, so that ends the history.
live saved =
  storage.slot("project", Project { twins: example_twins() }, on.outside_change: @history.clear())

pub live current = @saved.value
pub live is_unreadable = @saved.is_unreadable
pub live twins = @saved.value.twins
pub live rulings = @saved.value.rulings
pub live compared = Comparison(@twins)
pub live stage = Stage { comparison: @compared, rulings: @rulings }
pub live findings = @compared.findings
pub live verdict = project.verdict(@compared, @rulings)
pub live suggestions = pairing.suggestions(@compared)
pub live can_undo = @history.can_undo()
pub live can_redo = @history.can_redo()

// What the analyst asks for only makes sense in the project that's drawn. So this returns false,
// and says that nothing was `done`, if another tab has changed that without this one hearing.
fn is_up_to_date(done: Str = "changed") -> Bool {
  drawn = copy @saved.value
  @saved.read_again()
  if @saved.value == drawn { return true }
  toasts.show("Nothing was {done}, since the project has changed in another tab.", kind: :warning)
  false
}

// Makes a change as one step that can be undone. If it fails, nothing is changed. Returns false if
// the tab was out of date, as the functions that call this do.
fn change<E>(make_change: fn(edit Project) fails E, done: Str = "changed") -> ignorable Bool
    fails E {
  if not is_up_to_date(done: done) { return false }
  var changed = copy @saved.value
  make_change(edit changed)
  if changed != @saved.value {
    @history.record(@saved.value)
    @saved.set(changed)
  }

  true
}

pub fn undo_change() {
  if not is_up_to_date() { return }
  var earlier = copy @saved.value
  if @history.undo(edit earlier) { @saved.set(earlier) }
}

pub fn redo_change() {
  if not is_up_to_date() { return }
  var later = copy @saved.value
  if @history.redo(edit later) { @saved.set(later) }
}

pub fn replace_project(next: Project) -> Bool {
  is_replaced = change(it => it = next)
  if is_replaced { @drafts.clear() }
  is_replaced
}

pub fn write_draft(difference: Difference, reason: Str) { @drafts[difference] = reason }

pub fn drop_draft(difference: Difference) { @drafts.retain((other, _) => other != difference) }

pub fn rule(difference: Difference, ruling: Ruling) -> ignorable Bool {
  change(it => it.decide(difference, ruling))
}

pub fn withdraw_ruling(difference: Difference) { change(it => it.decide(difference, none)) }

pub fn add_bridge(bridge: Bridge) -> Bool { change(it => it.add_bridge(bridge)) }

pub fn remove_bridge(bridge: Bridge) {
  change(it => it.twins.bridges.retain(other => other != bridge))
}

pub fn ship(item: Change) -> Bool {
  change(it => shipping.mark_as_shipped(edit it, item), done: "shipped")
}

pub fn edit_flow<E>(side: Side, make_change: fn(edit Flow) fails E) -> ignorable Bool fails E {
  change(it => make_change(edit it.twins.flow(side)))
}

pub fn rename_action(action: Action, new_name: Name) {
  if not change(it => renaming.rename_action(edit it, action, new_name)) { return }

  // Undo doesn't reach a half-written reason, so that also stays under the old name.
  moved = renaming.following(@drafts, action, new_name)
  @drafts.retain((difference, _) => renaming.subject(difference, action.side) == action)
  for difference, reason in moved { @drafts[difference] = reason }
}

pub fn pair(tap: Tap) -> ignorable Bool {
  change(it => { _ = it.twins.pairings.add(tap) })
}

pub fn unpair(tap: Tap) {
  change(it => it.twins.pairings.retain(other => other != tap))
}
