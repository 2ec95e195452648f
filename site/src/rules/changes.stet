// Each team's change list, and what the apps will be like once it's carried out.
import ./comparison { Comparison, Difference, Finding }
import ./flow { Flow, Screen, ScreenId }
import ./mending { mended }
import ./project { Project, Ruling }
import ./twins { Side }

// Whether a change has edits, and what's said in their place if it hasn't.
pub table Status | note: Str? {
  worked_out     | none
  unknown        | "The page can't work out this change."
}

// What one team has to do about one difference. It doesn't rely on any other change.
pub data Change { finding: Finding, status: Status, edits: List<Text>, drops_safeguard: Bool }

// Returns the findings at which the other app was picked as correct.
pub fn due(comparison: Comparison, rulings: Map<Difference, Ruling>, team: Side) -> List<Finding> {
  claim every finding: Finding {
    result.has(finding)
      == (comparison.findings.has(finding)
        and rulings.get(finding.difference) is some(:correct(side))
        and side != team)
  }

  comparison.findings.filter(it => rulings.get(it.difference) == Ruling.correct(team.other()))
}

pub fn change_for(comparison: Comparison, finding: Finding, team: Side) -> Change {
  before = comparison.walk.twins.flow(team)
  compared = mended(comparison, finding.difference, team) else {
    drops_safeguard = replaces_safeguard(finding.difference, team)
    return Change { finding, status: :unknown, edits: [], drops_safeguard }
  }

  after = compared.walk.twins.flow(team)
  Change {
    finding,
    status: :worked_out,
    edits: edits_between(before, after),
    drops_safeguard: replaces_safeguard(finding.difference, team)
      or opens_a_way_round(before, after),
  }
}

// Makes the change that was ruled for this difference, if it's still due and can be worked out.
pub fn ship(edit project: Project, difference: Difference) {
  some(:correct(side)) = project.rulings.get(difference) else return
  comparison = Comparison(project.twins)
  if not comparison.findings.any(it => it.difference == difference) { return }

  after = mended(comparison, difference, side.other()) else return
  project.twins = after.walk.twins
  project.rulings.retain((other, _) => other != difference)
}

// Each change uses up its ruling, so this ends.
pub fn with_all_shipped(take project: Project) -> Project {
  var future = project
  loop {
    comparison = Comparison(copy future.twins)
    next = comparison.findings.first_where(finding => {
      future.rulings.get(finding.difference) is some(:correct(side))
        and mended(comparison, finding.difference, side.other()) is not none
    }) else return future

    ship(edit future, next.difference)
  }
}

// The sentences come from comparing the two flows, so they can't say one thing while `ship` does
// another.
fn edits_between(before: Flow, after: Flow) -> List<Text> {
  var edits = List<Text>()
  for id, screen in after.screens {
    if not before.screens.has(id) { edits.push(new_screen(after, screen)) }
  }

  if after.start != before.start { edits.push("Open on “{after.screens[after.start].title}”.") }
  for id, _ in before.screens {
    if after.screens.has(id) { edits.append(edits_to_screen(before, after, id)) }
  }

  for id, screen in before.screens {
    if not after.screens.has(id) {
      edits.push("Remove “{screen.title}”, which is no longer reached.")
    }
  }

  edits
}

fn new_screen(flow: Flow, screen: Screen) -> Text {
  links = screen.actions.map((action, to) => "“{action}” leads to “{flow.screens[to].title}”")
  ending = if links.is_empty() { "with no actions" } else { "where {links.join(" and ")}" }
  "Add {screen.kind.phrase}, “{screen.title}”, {ending}."
}

fn edits_to_screen(before: Flow, after: Flow, id: ScreenId) -> List<Text> {
  (was, now) = (before.screens[id], after.screens[id])
  var edits = List<Text>()
  if now.kind != was.kind { edits.push("Make “{now.title}” {now.kind.phrase}.") }
  for action, to in now.actions {
    destination = after.screens[to].title
    old_to = was.actions.get(action) else {
      edits.push("On “{now.title}”, add “{action}”, leading to “{destination}”.")
      continue
    }

    if old_to != to {
      old_destination = before.screens[old_to].title
      edits.push(
        "On “{now.title}”, make “{action}” lead to “{destination}” instead of “{old_destination}”."
      )
    }
  }

  for action, _ in was.actions {
    if not now.actions.has(action) { edits.push("On “{now.title}”, remove “{action}”.") }
  }

  edits
}

fn replaces_safeguard(difference: Difference, team: Side) -> Bool {
  :parting(_, left, right) = difference.gap else return false
  left != right and (if team == :left { left } else { right }).is_safeguard()
}

// A new shortcut can weaken an app without taking any screen away.
fn opens_a_way_round(before: Flow, after: Flow) -> Bool {
  needed = safeguards_needed(before)
  safeguards_needed(after)
    .any((id, count) => needed.get(id) is some(old_count) and count < old_count)
}

// Returns the fewest confirmations and identity checks that come before each screen.
fn safeguards_needed(flow: Flow) -> Map<ScreenId, Int> {
  var fewest = Map<ScreenId, Int>(), queue = Deque<ScreenId>()
  fewest[flow.start] = 0
  queue.push_back(flow.start)
  while queue.pop_front() is some(id) {
    count = fewest[id] + if flow.screens[id].kind.is_safeguard() { 1 } else { 0 }
    for _, next in flow.screens[id].actions {
      if fewest.get(next) is some(known) and known <= count { continue }
      fewest[next] = count
      queue.push_back(next)
    }
  }

  fewest
}
