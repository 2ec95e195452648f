// What the page shows beside the choice of a correct app, before it's picked and after.
import ./changes { Change, change_list, weakens_at }
import ./comparison { Comparison, Finding }
import ./safeguards { cut_off, removes_safeguard }
import ./stage { Stage }
import ./twins { Side, Twins }

// Returns the item that the team's list has, or would have, with the other app picked as correct.
// It also warns if it's this pick that leaves another item to drop a safeguard.
pub fn change_for(stage: Stage, finding: Finding, team: Side) -> Change {
  spec picked = stage.with_pick(finding.difference, team)
  spec listed = change_list(picked, team)
  spec unpicked = change_list(stage.undecided_at(finding.difference), team)

  // The pick shows what its item in the list will, and warns if that does.
  claim any item in listed.changes {
    item.finding == finding
      and (result.status, result.edits) == (item.status, item.edits)
      and (result.drops_safeguard or not item.drops_safeguard)
  }

  claim result.drops_safeguard or not weakens_at(picked, stage.comparison.walk.twins, finding, team)
  claim not result.drops_safeguard or listed.changes.any(it => it.drops_safeguard)

  // A pick with no warning costs the team no safeguard that its list would otherwise have kept.
  claim result.drops_safeguard or every id, screen in picked.flow(team).screens {
    if screen.kind is :confirmation | :identity
        and unpicked.outcome.screens.get(id)?.kind == screen.kind {
      listed.outcome.screens.get(id)?.kind == screen.kind
    }
  }

  list = change_list(stage.with_pick(finding.difference, team), team)
  change =
    list.changes.first_where(it => it.finding == finding) else panic("a picked finding is due")
  if change.drops_safeguard or not list.changes.any(it => it.drops_safeguard) { return change }

  without = change_list(stage.undecided_at(finding.difference), team)
  original = stage.flow(team)
  warned = without.changes.filter(it => it.drops_safeguard).map(it => it.finding)
  costs_more = list.changes.any(it => it.drops_safeguard and not warned.has(it.finding))
    or removes_safeguard(original, without.outcome, list.outcome)
    or cut_off(without.outcome, list.outcome).any(id => original.screens.has(id))
  if costs_more { change.with_warning() } else { change }
}

// This is for a difference that may be an exception now. A pick would remove its bridges, so the
// item is worked out without them, and without what lies beyond.
pub fn change_if_picked(stage: Stage, finding: Finding, team: Side) -> Change {
  twins = stage.comparison.walk.twins
  bridges = twins.bridges.filter(bridge => bridge.from != finding.difference)
  if bridges.size == twins.bridges.size { return change_for(stage, finding, team) }

  unbridged = Comparison(Twins { ..twins, bridges })
  found = unbridged.findings.first_where(it => it.difference == finding.difference)
    else panic("no difference lies beyond its own bridge")
  change_for(Stage { comparison: unbridged, rulings: stage.rulings }, found, team)
}
