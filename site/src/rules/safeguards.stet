// Whether a change weakens a confirmation or an identity check. README.md lists the reasons for
// that warning, and each has a function of the same name, here or in `opens_way_round`.
import ./comparison { Comparison, Finding }
import ./flow { Flow, ScreenId }
import ./placing { misplaces_a_notice }
import ./playback { earlier_screens }
import ./repair { repaired }
import ./safeguard_buttons { keeps_buttons_short }
import ./safeguard_counts { Counted, can_reach, has_no_new_shortcut, in_reach }
import ./skipping { straightened, without_any_way_back, without_skipped_ways_back }
import ./twins { Pair, Side, Twins }
import ./ways_round { opens_way_round }

pub spec fn keeps_safeguards(before: Flow, after: Flow) -> Bool {
  every id, screen in before.screens {
    if screen.kind is :confirmation | :identity { after.screens.get(id)?.kind == screen.kind }
  }
}

// Being listed isn't enough: a customer can still get to each safeguard that they could before.
pub spec fn keeps_safeguards_in_reach(before: Flow, after: Flow) -> Bool {
  every id, screen in before.screens {
    if screen.kind is :confirmation | :identity and can_reach(before, :both, id) {
      can_reach(after, :both, id)
    }
  }
}

pub spec fn is_cut_off(before: Flow, after: Flow, id: ScreenId) -> Bool {
  before.screens.get(id) is some(screen)
    and screen.kind is :confirmation | :identity
    and can_reach(before, :both, id)
    and not can_reach(after, :both, id)
}

// `before` and `after` are the team's app on either side of its change for this finding.
pub fn weakens(before: Flow, after: Flow, twins: Twins, finding: Finding, team: Side) -> Bool {
  // No safeguard is removed, or turned into another kind of screen, without a warning.
  claim result or keeps_safeguards(before, after)

  // Nor is a way round one opened, even if that way has a safeguard of the other kind.
  claim result or every counted: Counted { has_no_new_shortcut(before, after, counted) }

  // That holds too for a customer who takes no way back.
  claim result or every counted: Counted {
    has_no_new_shortcut(without_any_way_back(before), without_any_way_back(after), counted)
  }

  // Nor is a safeguard's own button sent on past it.
  claim result or keeps_buttons_short(before, after, earlier_screens(twins, finding.route, team))

  if removes_safeguard(before, before, after) { return true }

  // A notice can hide a way round, so three versions of the app are searched for one. The first is
  // the app as it's listed.
  (difference, earlier) = (finding.difference, earlier_screens(twins, finding.route, team))
  if opens_way_round(before, after, difference, earlier, team) { return true }

  // In the second, each tap leads straight to where it stops. An edit to a notice's link then shows
  // as a change to each tap that goes through that notice.
  if before.has_marked_screen()
      and opens_way_round(straightened(before), straightened(after), difference, earlier, team) {
    return true
  }

  // The third has no ways back, since one could pass for a way round that was always there.
  if not before.has_way_back() and not after.has_way_back() { return false }
  (onward_before, onward_after) = (without_any_way_back(before), without_any_way_back(after))
  opens_way_round(onward_before, onward_after, difference, earlier, team)
    or strands_safeguard(before, after, onward_before, onward_after)
}

// A safeguard that only a way back leads to is kept, but nobody has to pass it any more. The
// `onward` apps are the same two without their ways back.
fn strands_safeguard(before: Flow, after: Flow, onward_before: Flow, onward_after: Flow) -> Bool {
  was_stranded = before.reachable().difference(onward_before.reachable())
  stranded = after.reachable().difference(onward_after.reachable())
  stranded.any(id => after.screens[id].kind.is_safeguard() and not was_stranded.has(id))
}

// Whether one of the `original` app's safeguards is still there `before`, and is gone or of another
// kind `after`.
pub fn removes_safeguard(original: Flow, before: Flow, after: Flow) -> Bool {
  original.screens.any((id, was) => {
    was.kind.is_safeguard()
      and before.screens.get(id)?.kind == was.kind
      and after.screens.get(id)?.kind != was.kind
  })
}

// Returns the safeguards that a customer can get to `before`, and not `after`. A later item may
// bring one back, so it's the whole list that decides on this warning, and not `weakens`.
pub fn cut_off(before: Flow, after: Flow) -> List<ScreenId> {
  claim every id: ScreenId { result.has(id) == is_cut_off(before, after, id) }

  (could, can) = (in_reach(before), in_reach(after))
  before.screens.keys().filter(id => {
    before.screens[id].kind.is_safeguard() and could.has(id) and not can.has(id)
  })
}

// An item that can't be shipped has no change to judge, so it has two reasons of its own to warn.
pub fn is_at_stake(comparison: Comparison, finding: Finding, team: Side) -> Bool {
  must_drop_safeguard(comparison.walk.twins, finding, team)
    or refused_repair_weakens(comparison, finding, team)
}

// Whatever the team does, it has to drop the safeguard that its app shows here, unless the correct
// app only comes to it later.
fn must_drop_safeguard(twins: Twins, finding: Finding, team: Side) -> Bool {
  safeguard = finding.difference.own_safeguard(team) else return false
  correct = team.other()
  earlier = earlier_screens(twins, finding.route, correct)
  ahead = without_skipped_ways_back(twins.flow(correct))
    .reachable_through(finding.difference.pair.on(correct), id => not earlier.has(id))
  not ahead.any(id => twins.are_in_step(Pair.of(correct, id, safeguard)))
}

// A repair that's refused for where it leaves a skipped screen keeps the warning that it would have
// had. Otherwise a notice could take a warning away.
fn refused_repair_weakens(comparison: Comparison, finding: Finding, team: Side) -> Bool {
  twins = comparison.walk.twins
  if not twins.flow(team).has_marked_screen() { return false }
  after = repaired(comparison, finding.difference, team.other())
  misplaces_a_notice(comparison, after, team)
    and weakens(twins.flow(team), after, twins, finding, team)
}
