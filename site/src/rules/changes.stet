// Each team's change list, and what the apps will be like once it's carried out.
import ./comparison { Comparison, Difference, Finding, leads_to }
import ./edits { edits_between }
import ./flow { Flow, Screen, ScreenId }
import ./mending { changed_taps_work, parts_on_a_changed_tap }
import ./playback { Frame }
import ./safeguard_counts { can_reach, in_reach }
import ./safeguards {
  cut_off, is_at_stake, is_cut_off, keeps_safeguards, keeps_safeguards_in_reach, weakens,
}
import ./stage { Stage, keeps_bridges, keeps_exceptions }
import ./twins { Move, Pair, Side, Twins, ends_apart }
import ./walk { can_cross }

part clashes
part proofs/changes

// Whether a change has edits, and what's said in their place if it hasn't.
pub table Status | note: Str? {
  worked_out     | none
  covered        | "The other changes in this list take care of this."
  unknown        | "The page can't work out this change."
}

// What one team has to do about one difference, once it has made the changes above this one.
// Until it's been worked out, it has no edits. `edits_if_first` are those that `mark_as_shipped`
// would make now. `cuts_off` has the safeguards that it leaves no way to, in its turn or shipped
// first, though another item may bring them back.
pub type Change {
  pub readonly finding: Finding,
  pub readonly status: Status = :unknown,
  pub readonly edits: List<Text> = [],
  pub readonly edits_if_first: List<Text> = [],
  pub readonly can_ship: Bool = false,
  pub readonly drops_safeguard: Bool,
  cuts_off: List<ScreenId>,
}
  // An item that can't be worked out has no edits, and can't be shipped.
  claim if @status == :unknown { @edits.is_empty() and not @can_ship }
  claim if @status == :covered { @edits.is_empty() }
  claim if @status == :worked_out { @can_ship }

// Whether shipping this item now would leave out one of its edits, or make one that no item lists.
pub fn Change.differs_if_first(self, list: [Change]) -> Bool {
  @can_ship
    and not (@edits.all(sentence => @edits_if_first.has(sentence))
      and @edits_if_first.all(sentence => list.any(it => it.edits.has(sentence))))
}

pub fn Change.with_warning(self) -> Change { Change { ..self, drops_safeguard: true } }

// `outcome` is the team's app, once the list is carried out.
pub data ChangeList { team: Side, changes: List<Change>, outcome: Flow }

// Ships each of these items that has edits, from top to bottom. It's none if one can't be shipped.
pub spec fn in_turn(start: Stage, changes: [Change], team: Side) -> Stage? {
  last = changes.last() else return start
  before = try in_turn(start, changes[..changes.size - 1], team)
  if last.status != :worked_out { return before }
  if before.after_change(last.finding.difference, team) is some(after) { after } else { none }
}

// The change for this finding, if it's made at this stage, weakens a safeguard.
pub spec fn weakens_at(stage: Stage, twins: Twins, finding: Finding, team: Side) -> Bool {
  opaque

  claim result
    or if stage.after_change(finding.difference, team) is some(next) {
      keeps_safeguards(stage.flow(team), next.flow(team))
    }

  stage.after_change(finding.difference, team) is some(after)
    and weakens(stage.flow(team), after.flow(team), twins, finding, team)
}

// The change for this finding, if it's made at this stage, leaves no way to this safeguard.
pub spec fn cuts_off_at(stage: Stage, finding: Finding, id: ScreenId, team: Side) -> Bool {
  opaque

  stage.after_change(finding.difference, team) is some(after)
    and is_cut_off(stage.flow(team), after.flow(team), id)
}

// These edits describe what the change for this finding does, if it's made at this stage.
pub spec fn has_edits_at(stage: Stage, finding: Finding, edits: [Text], team: Side) -> Bool {
  opaque

  stage.after_change(finding.difference, team) is some(after)
    and edits == edits_between(stage.flow(team), after.flow(team))
}

// An item has the edits of its turn, which comes at the stage `now`. It's only offered for shipping
// if it also works as the first. It warns just when it weakens a safeguard at either time, or cuts
// one off that the `outcome` has no way to, or when it can't be shipped and a safeguard is at
// stake.
pub spec fn is_written_for(
  change: Change,
  start: Stage,
  now: Stage,
  outcome: Flow,
  team: Side,
) -> Bool {
  (twins, finding) = (start.comparison.walk.twins, change.finding)
  works_first = start.after_change(finding.difference, team) is not none
  (change.status != :worked_out or has_edits_at(now, finding, change.edits, team))
    and change.can_ship == (works_first and change.status != :unknown)
    and (not change.can_ship or has_edits_at(start, finding, change.edits_if_first, team))
    and lists_what_it_cuts_off(change, start, now, team)
    and change.drops_safeguard
      == (weakens_at(start, twins, finding, team)
        or (change.status == :worked_out and weakens_at(now, twins, finding, team))
        or (any id in change.cuts_off { not can_reach(outcome, :both, id) })
        or (not change.can_ship and is_at_stake(start.comparison, finding, team)))
}

pub spec fn lists_what_it_cuts_off(change: Change, start: Stage, now: Stage, team: Side) -> Bool {
  every id: ScreenId {
    change.cuts_off.has(id)
      == (cuts_off_at(start, change.finding, id, team)
        or (change.status == :worked_out and cuts_off_at(now, change.finding, id, team)))
  }
}

// Each item is worked out on the screens that the ones above it leave, by the same steps as
// `mark_as_shipped`. Since items can be shipped in any order, it's also tried as if it came first.
pub fn change_list(start: Stage, team: Side) -> ChangeList {
  claim result.team == team and result.changes.map(it => it.finding) == start.due(team)

  // The outcome is what shipping the items in order gives.
  claim in_turn(start, result.changes, team) is some(end)
    and identical(result.outcome, end.flow(team))

  // The list leaves every intended exception as it is.
  claim in_turn(start, result.changes, team) is some(end) and keeps_exceptions(start, end)

  // Each bridge that works now still does.
  claim in_turn(start, result.changes, team) is some(end)
    and keeps_bridges(start.comparison, end.comparison)

  // Once it's all carried out, the apps don't part ways on any tap that it added or redirected.
  claim if result.changes.any(it => it.status == :worked_out) {
    in_turn(start, result.changes, team) is some(end)
      and changed_taps_work(start.flow(team), end.comparison.walk.twins, team)
  }

  // Each item's edits and warning are those of the change that shipping it makes.
  claim every i, change in result.changes {
    in_turn(start, result.changes[..i], team) is some(turn)
      and is_written_for(change, start, turn, result.outcome, team)
  }

  // A team whose list has no warning ends up with every confirmation and identity check that it
  // had, and with a way to each that had one.
  claim result.changes.any(it => it.drops_safeguard)
    or keeps_safeguards(start.flow(team), result.outcome)
  claim result.changes.any(it => it.drops_safeguard)
    or keeps_safeguards_in_reach(start.flow(team), result.outcome)

  original = start.flow(team)
  findings = start.due(team)
  if_first = flows_after(start, findings, team)

  var now = copy start, changes = List<Change>()
  for i, finding in findings {
    invariant changes.map(it => it.finding) == findings[..i]
    invariant in_turn(start, changes, team) is some(stage) and identical(stage, now)
    invariant keeps_exceptions(start, now) and keeps_bridges(start.comparison, now.comparison)
    invariant every j, change in changes {
      in_turn(start, changes[..j], team) is some(turn) and is_drafted_for(change, start, turn, team)
    }

    invariant if changes.any(it => it.status == :worked_out) {
      changed_taps_work(original, now.comparison.walk.twins, team)
    }

    invariant changes.any(it => it.drops_safeguard) or keeps_safeguards(original, now.flow(team))
    invariant changes.any(it => it.drops_safeguard) or every id: ScreenId {
      if is_cut_off(original, now.flow(team), id) { changes.any(it => it.cuts_off.has(id)) }
    }

    next = next_stage(now, changes, finding, original, if_first, team)
    changes.push(draft(finding, start, if_first[i], now, next, team))
    if take next is some(later) { now = later }
  }

  reached = in_reach(now.flow(team))
  listed = List.filled_by(changes.size, i => {
    settled(changes[i], if_first[i] is not none, start.comparison, now.comparison, reached, team)
  })

  proof have_the_same_turns(start, changes, listed, team, listed.size)
  ChangeList { team, changes: listed, outcome: now.flow(team) }
}

// Returns the team's app after each finding's change, if that one is shipped alone.
fn flows_after(stage: Stage, findings: [Finding], team: Side) -> List<Flow?> {
  claim result.size == findings.size
  claim every i, finding in findings { is_flow_after(stage, finding, team, result[i]) }

  var flows = List<Flow?>()
  for i, finding in findings {
    invariant flows.size == i
      and every j in 0..i { is_flow_after(stage, findings[j], team, flows[j]) }

    flows.push(stage.after_change(finding.difference, team).map(it => it.flow(team)))
  }

  flows
}

// Returns an item as it stands in its turn, before the rest of the list is known.
fn draft(
  finding: Finding,
  start: Stage,
  if_first: Flow?,
  now: Stage,
  next: Stage?,
  team: Side,
) -> Change {
  proved require is_flow_after(start, finding, team, if_first)
  proved require if next is some(later) {
    if_first is not none and ships_to(now, finding.difference, team, later)
  }

  claim identical(result.finding, finding) and (result.status == :worked_out) == (next is not none)
  claim is_drafted_for(result, start, now, team)
  claim if next is some(later) {
    result.drops_safeguard or keeps_safeguards(now.flow(team), later.flow(team))
  }

  claim if next is some(later) {
    every id: ScreenId {
      if is_cut_off(now.flow(team), later.flow(team), id) { result.cuts_off.has(id) }
    }
  }

  twins = start.comparison.walk.twins
  early = if_first else return Change { finding, drops_safeguard: false, cuts_off: [] }
  alone = Change {
    finding,
    edits_if_first: edits_between(start.flow(team), early),
    drops_safeguard: weakens(start.flow(team), early, twins, finding, team),
    cuts_off: cut_off(start.flow(team), early),
  }

  later = next else return alone
  (before, after) = (now.flow(team), later.flow(team))
  Change {
    ..alone,
    status: :worked_out,
    edits: edits_between(before, after),
    can_ship: true,
    drops_safeguard: alone.drops_safeguard or weakens(before, after, twins, finding, team),
    cuts_off: alone.cuts_off + cut_off(before, after),
  }
}

// An item with no edits of its own can only be shipped if the rest of the list takes care of it.
// `reached` has the screens that a customer can get to once the whole list is carried out.
fn settled(
  change: Change,
  works_first: Bool,
  at_start: Comparison,
  at_end: Comparison,
  reached: [ScreenId],
  team: Side,
) -> Change {
  claim is_settled(change, works_first, at_start, reached, team, result)

  // If it's said to be taken care of, its route no longer shows that gap, on whichever screens.
  claim if result.status == :covered {
    (route, gap) = (change.finding.route, change.finding.difference.gap)
    every pair: Pair {
      not leads_to(at_end.walk.twins, route, Difference { pair, gap })
    }
  }

  drops_safeguard = change.drops_safeguard or change.cuts_off.any(id => not reached.has(id))
  if change.status == :worked_out { return Change { ..change, drops_safeguard } }
  is_covered = is_gone(change.finding, at_end)
  can_ship = is_covered and works_first
  Change {
    finding: change.finding,
    status: if is_covered { :covered } else { :unknown },
    edits_if_first: change.edits_if_first,
    can_ship,
    drops_safeguard: drops_safeguard
      or (not can_ship and is_at_stake(at_start, change.finding, team)),
    cuts_off: change.cuts_off,
  }
}

// Returns the apps as they'll be once each team has carried out its list as it's written.
pub fn forecast(take twins: Twins, lists: [ChangeList]) -> Twins {
  claim every i, list in lists {
    lists[i + 1..].any(later => later.team == list.team)
      or identical(result.flow(list.team), list.outcome)
  }

  var future = twins
  for list in lists {
    edit flow = future.flow(list.team)
    flow = list.outcome
  }

  future
}
