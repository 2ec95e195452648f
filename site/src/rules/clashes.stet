// How an item bears on the others in its list: it may clash with them, or they may take care of it.
part of changes

// Returns where shipping an item in its turn leads, or none if it doesn't work beside the others.
// `if_first` has the team's app after each of the list's items, if that one were shipped first.
fn next_stage(
  now: Stage,
  earlier: [Change],
  finding: Finding,
  original: Flow,
  if_first: [Flow?],
  team: Side,
) -> Stage? {
  require earlier.size < if_first.size
  claim if result is some(next) {
    if_first[earlier.size] is not none
      and ships_to(now, finding.difference, team, next)
      and keeps_exceptions(now, next)
      and keeps_bridges(now.comparison, next.comparison)
      and changed_taps_work(original, next.comparison.walk.twins, team)
  }

  if if_first[earlier.size] is none { return none }
  next = try now.after_change(finding.difference, team)
  needed = screens_needed(now.flow(team), next.flow(team)).filter(id => original.screens.has(id))
  could_lose_a_screen = any j, flow in if_first {
    j != earlier.size and flow is some(other) and not needed.all(id => other.screens.has(id))
  }

  if could_lose_a_screen or undoes_any(earlier, original, next.comparison, team) { return none }
  next
}

// Returns the screens that a change edits, or makes a new link to.
fn screens_needed(before: Flow, after: Flow) -> List<ScreenId> {
  var needed: List<ScreenId> = if after.start == before.start { [] } else { [after.start] }
  for id, screen in after.screens {
    was: read Screen? = before.screens.get(id)
    if was == screen { continue }
    needed.push(id)
    for action, to in screen.actions {
      if was?.actions.get(action) != to { needed.push(to) }
    }
  }

  needed
}

// An earlier change is undone if one of its edits no longer stands, if it no longer works, or if a
// screen that it removed is added again.
fn undoes_any(earlier: [Change], original: Flow, next: Comparison, team: Side) -> Bool {
  claim result or changed_taps_work(original, next.walk.twins, team)

  after = next.walk.twins.flow(team)
  standing = Set.of(edits_between(original, after))
  removed =
    original.screens.filter((id, _) => not after.screens.has(id)).values().map(it => it.title)
  after.screens.any((id, screen) => not original.screens.has(id) and removed.has(screen.title))
    or parts_on_a_changed_tap(original, next, team)
    or earlier.any(change => {
      change.status == :worked_out
        and (next.has(change.finding.difference) or not change.edits.all(it => standing.has(it)))
    })
}

// A difference isn't gone if another one now blocks its route, or has taken its place.
fn is_gone(finding: Finding, later: Comparison) -> Bool {
  if later.has(finding.difference) { return false }
  frames = playback.frames(later.walk.twins, finding.route) else return false
  (twins, end) = (later.walk.twins, frames[frames.size - 1].pair())
  if finding.difference.gap is :extra(side, action) and twins.is_unmatched(end, side, action) {
    return false
  }

  frames.all(frame => {
    frame.is_skipping()
      or twins.are_in_step(frame.pair())
      or is_on_a_bridge(twins, finding.route, frames, frame)
  })
}

// The route's taps may now lead to some other parting, which has the same buttons but no bridge.
fn is_on_a_bridge(twins: Twins, route: [Move], frames: [Frame], frame: Frame) -> Bool {
  if frame.next_move(route) is not some(:apart(_, _)) { return false }
  if ends_apart(route[..frame.taps]) { return true }

  by = frames.last_where(it => it.taps < frame.taps)?.step(route)
  twins.bridges.any(bridge => {
    bridge.by() == by
      and can_cross(twins, bridge)
      and route[frame.taps..].starts_with(bridge.moves())
  })
}
