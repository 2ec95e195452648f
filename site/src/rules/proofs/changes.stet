// The stages that a list goes through, and what's known of each item before the list is settled.
part of changes

spec fn ships_to(before: Stage, difference: Difference, team: Side, after: Stage) -> Bool {
  opaque

  before.after_change(difference, team) is some(next) and identical(next, after)
}

spec fn is_flow_after(stage: Stage, finding: Finding, team: Side, flow: Flow?) -> Bool {
  after = stage.after_change(finding.difference, team) else return flow is none
  flow is some(given) and identical(given, after.flow(team))
}

spec fn is_drafted_for(change: Change, start: Stage, now: Stage, team: Side) -> Bool {
  (twins, finding) = (start.comparison.walk.twins, change.finding)
  works_first = start.after_change(finding.difference, team) is not none
  (change.status != :worked_out or works_first and has_edits_at(now, finding, change.edits, team))
    and (not works_first or has_edits_at(start, finding, change.edits_if_first, team))
    and lists_what_it_cuts_off(change, start, now, team)
    and change.drops_safeguard
      == (weakens_at(start, twins, finding, team)
        or (change.status == :worked_out and weakens_at(now, twins, finding, team)))
}

spec fn is_settled(
  draft: Change,
  works_first: Bool,
  at_start: Comparison,
  reached: [ScreenId],
  team: Side,
  change: Change,
) -> Bool {
  identical(change.finding, draft.finding)
    and identical(change.edits_if_first, draft.edits_if_first)
    and identical(change.cuts_off, draft.cuts_off)
    and (if draft.status == :worked_out {
      change.status == :worked_out and identical(change.edits, draft.edits)
    } else {
      change.status != :worked_out
        and change.can_ship == (works_first and change.status != :unknown)
    })
    and change.drops_safeguard
      == (draft.drops_safeguard
        or (any id in draft.cuts_off { not reached.has(id) })
        or (not change.can_ship and is_at_stake(at_start, change.finding, team)))
}

// Only the items that have edits count.
proof fn have_the_same_turns(start: Stage, a: [Change], b: [Change], team: Side, count: Int) {
  require 0 <= count <= a.size == b.size
  require every i, change in a {
    identical(change.finding, b[i].finding)
      and (change.status == :worked_out) == (b[i].status == :worked_out)
  }

  claim every i in 0..=count {
    identical(in_turn(start, a[..i], team), in_turn(start, b[..i], team))
  }

  if count > 0 { have_the_same_turns(start, a, b, team, count - 1) }
}
