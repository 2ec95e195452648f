// Why a project whose items are marked as shipped goes through the stages that its list does.
part of shipping

spec fn is_shipped(before: Project, difference: Difference, after: Project) -> Bool {
  some(:correct(side)) = before.rulings.get(difference) else return identical(after, before)
  now = Stage { comparison: Comparison(before.twins), rulings: before.rulings }
  if now.after_change(difference, side.other()) is some(next) {
    identical(after.twins, next.comparison.walk.twins) and identical(after.rulings, next.rulings)
  } else {
    identical(after, before)
  }
}

proof fn earlier_turns_succeed(start: Stage, changes: [Change], team: Side, count: Int) {
  require in_turn(start, changes, team) is not none and 0 <= count <= changes.size
  claim in_turn(start, changes[..count], team) is not none

  if count < changes.size {
    earlier_turns_succeed(start, changes[..changes.size - 1], team, count)
  }
}

spec fn is_stage_of(project: Project, stage: Stage) -> Bool {
  identical(stage.comparison, Comparison(project.twins))
    and identical(stage.rulings, project.rulings)
}
