// The project, which is saved in the browser, and what's worked out from it.
import storage
import extra/undo
import ./rules/changes { Change }
import ./rules/comparison { Comparison, Difference }
import ./rules/example { example_twins }
import ./rules/flow { Flow }
import ./rules/pairing
import ./rules/project { Project, Ruling }
import ./rules/twins { Side, Tap }

var history = undo.History<Project>.new(max_steps: 200)

// Undo would erase another tab's work, so that ends the history.
live saved =
  storage.slot("project", Project { twins: example_twins() }, on.outside_change: @history.clear())

pub live current = @saved.value
pub live is_unreadable = @saved.is_unreadable
pub live twins = @saved.value.twins
pub live rulings = @saved.value.rulings
pub live compared = Comparison(@twins)
pub live findings = @compared.findings
pub live verdict = project.verdict(@compared, @rulings)
pub live suggestions = pairing.suggestions(@compared)
pub live can_undo = @history.can_undo()
pub live can_redo = @history.can_redo()

// Makes a change as one step that can be undone. If it fails, nothing is changed.
fn change<R: Owned, E>(make_change: fn(edit Project) -> R fails E) -> R fails E {
  @saved.read_again()
  var changed = copy @saved.value
  outcome = make_change(edit changed)
  if changed != @saved.value {
    @history.record(@saved.value)
    @saved.set(changed)
  }

  outcome
}

pub fn undo_change() {
  var earlier = copy @saved.value
  if @history.undo(edit earlier) { @saved.set(earlier) }
}

pub fn redo_change() {
  var later = copy @saved.value
  if @history.redo(edit later) { @saved.set(later) }
}

pub fn replace_project(next: Project) { change(it => it = next) }

pub fn rule(difference: Difference, ruling: Ruling) {
  change(it => it.rulings[difference] = ruling)
}

pub fn withdraw_ruling(difference: Difference) {
  change(it => it.rulings.retain((other, _) => other != difference))
}

// An item's edits and warning only hold for the project that it was written for. So this returns
// false, and ships nothing, if another tab has changed that without this one hearing.
pub fn ship(item: Change) -> Bool {
  drawn = copy @saved.value
  change(it => {
    if it != drawn { return false }
    changes.ship(edit it, item)
    true
  })
}

pub fn edit_flow<R: Owned, E>(side: Side, make_change: fn(edit Flow) -> R fails E) -> R fails E {
  change(it => make_change(edit it.twins.flow(side)))
}

pub fn pair(tap: Tap) { _ = change(it => it.twins.pairings.add(tap)) }

pub fn unpair(tap: Tap) {
  change(it => it.twins.pairings.retain(other => other != tap))
}
