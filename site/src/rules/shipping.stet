// "Mark as shipped", and the proofs that it does what the lists say.
import ./changes { Change, change_list, in_turn }
import ./comparison { Comparison, Difference }
import ./mending { only_changes }
import ./project { Project, Ruling }
import ./safeguards { keeps_safeguards }
import ./stage { Stage }
import ./twins { Side }

part proofs/shipping

// Makes an item's change, if it's still due and can be worked out.
pub fn mark_as_shipped(edit project: Project, change: Change) {
  claim if not change.can_ship { identical(project, old project) }
  claim if change.can_ship { is_shipped(old project, change.finding.difference, project) }

  if not change.can_ship { return }
  difference = change.finding.difference
  some(:correct(side)) = project.rulings.get(difference) else return
  next = Stage(project).after_change(difference, side.other()) else return
  project = Project { twins: next.comparison.walk.twins, rulings: next.rulings }
}

// This makes the page's own calls, and is only here to be proved. Marking a list's items as
// shipped, from top to bottom, leaves the team with the list's outcome, and the other app as it
// was.
pub fn shipping_in_order_gives_the_outcome(project: Project, team: Side) -> ProofOnly<Bool> {
  claim result

  start = Stage(project)
  list = change_list(start, team)
  var now = copy project
  for i, change in list.changes {
    invariant in_turn(start, list.changes[..i], team) is some(stage) and is_stage_of(now, stage)
    invariant in_turn(start, list.changes[..i], team) is some(stage)
      and identical(stage.comparison.walk.twins, now.twins)
    invariant only_changes(team, project.twins, now.twins)

    proof earlier_turns_succeed(start, list.changes, team, i + 1)
    if change.status == :worked_out { mark_as_shipped(edit now, change) }
  }

  proof_only(
    identical(now.twins.flow(team), list.outcome) and only_changes(team, project.twins, now.twins)
  )
}

// This too is only here to be proved. Whichever item of a list is marked as shipped, neither app
// loses a confirmation or an identity check unless that item has the warning.
pub fn only_a_warned_item_costs_a_safeguard(
  project: Project,
  team: Side,
  position: Int,
) -> ProofOnly<Bool> {
  claim result

  start = Stage(project)
  list = change_list(start, team)
  change = list.changes.get(position) else return proof_only(true)
  prove start.due(team)[position] == change.finding
  prove project.rulings.get(change.finding.difference) == Ruling.correct(team.other())
  var after = copy project
  mark_as_shipped(edit after, change)
  proof_only(
    only_changes(team, project.twins, after.twins)
      and (change.drops_safeguard
        or keeps_safeguards(project.twins.flow(team), after.twins.flow(team)))
  )
}
