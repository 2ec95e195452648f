import ./cases
import ./comparison { Comparison }
import ./random_apps { Place, Sample, Word, tangle, with_bridges }

// A ruling with a reason of its own at each difference.
fn with_reasons(edit project: Project, about: Str) {
  for i, finding in Comparison(copy project.twins).findings {
    project.rulings[finding.difference] = :exception("{about} {i}")
  }
}

// Each difference that's found, by its screens and its ruling, so with no action's name.
fn decisions(project: Project) -> List<Text> {
  Comparison(copy project.twins).findings.map(finding => {
    reason = if project.rulings.get(finding.difference) is some(:exception(why)) {
      Text(why)
    } else {
      "undecided"
    }

    "{finding.difference.pair.left}, {finding.difference.pair.right}: {reason}"
  })
}

// The second app's names are in capitals, so that only the analyst's pairings match them up.
fn paired_by_hand(sample: Sample) -> Twins {
  drawn = sample.twins()
  var twins = Twins { left: drawn.left, right: drawn.right }
  for id, screen in drawn.right.screens {
    for name, _ in screen.actions { twins.right.rename_action(id, name, name.upper_ascii()) }
  }

  for tap in Word.all.map(it => Tap { left: it.name, right: it.name }) + drawn.pairings.keys() {
    twins.pairings.add(Tap { ..tap, right: tap.right.upper_ascii() })
  }

  twins
}

test "new names for actions that were paired by hand change no difference and no decision" (
  earlier: Sample,
  sample: Sample,
  renames: List<(Side, Place, u8)>,
) {
  // Some of the rulings were made when the apps were different, and don't apply just now.
  var project = Project { twins: paired_by_hand(earlier) }
  with_reasons(edit project, "Earlier")
  project.twins = paired_by_hand(sample)
  with_reasons(edit project, "Now")
  (before, reasons) = (decisions(project), project.rulings.values())
  for i, (side, screen, position) in renames {
    names = project.twins.flow(side).screens[screen].actions.keys()
    if names.is_empty() { continue }
    rename_action(
      edit project,
      Action { side, screen, name: names[Int(position) % names.size] },
      "Name {i}",
    )
    expect decisions(project) == before and project.rulings.values() == reasons
  }
}

fn rename_back(edit project: Project, new_name: Name) {
  rename_action(edit project, Action { side: :left, screen: 3, name: "Back" }, new_name)
}

test "a ruling that doesn't apply just now follows a rename, and replaces an old one under the new name" {
  var project = Project { twins: cases.back_and_up() }
  with_reasons(edit project, "Agreed")
  at_card = project.rulings.key_at(0)
  project.rulings[with_name(at_card, :left, "Return")] = :correct(:left)
  project.twins.right.link(3, "Up", 1)
  rename_back(edit project, "Return")
  expect decisions(project) == ["2, 0: Agreed 1"]
  project.twins.right.link(3, "Up", 0)
  expect decisions(project) == ["1, 0: Agreed 0", "2, 0: Agreed 1"] and project.rulings.size == 2
}

test "a name that's typed again as it was changes nothing" {
  var project = Project { twins: cases.back_and_up() }
  project.twins.left.remove_action(4, "Back")
  with_reasons(edit project, "Agreed")
  before = copy project
  rename_back(edit project, "Back")
  expect project == before
}

test "a notice's action counts as using a name, even if nothing leads to it" {
  name = each("Back", "Return")
  var project = Project { twins: cases.back_and_up() }
  project.twins.left.remove_action(4, "Back")
  tip = project.twins.left.add_screen("Tip")
  project.twins.left.link(tip, name, 0)
  project.twins.left.set_skippable(tip, true)
  rename_back(edit project, "Return")
  expect project.twins.pairings.map(it => it.left)
    == if name == "Back" { ["Back", "Return"] } else { ["Back"] }
}

test "names that were only spelled alike get no pairing" {
  var project = Project { twins: cases.back_and_up() }
  rename_action(edit project, Action { side: :right, screen: 3, name: "Freeze" }, "Lock")
  expect project.twins.pairings.keys() == [Tap { left: "Back", right: "Up" }]
}

test "in 500 tangled apps, renames change no decision, and don't change which bridges work" {
  var working = 0
  for seed in 0..500 {
    drawn = tangle(seed)
    var project = with_bridges(Project { twins: paired_by_hand(drawn.sample) }, drawn.plans)
    (before, works) = (decisions(project), project.twins.bridges.map(it => it.works(project.twins)))
    working += works.count(it => it)
    for side in Side.all {
      for screen, shown in copy project.twins.flow(side).screens {
        for name, _ in shown.actions {
          rename_action(edit project, Action { side, screen, name }, "{name} on {screen}")
          expect decisions(project) == before
          expect project.twins.bridges.map(it => it.works(project.twins)) == works
        }
      }
    }
  }

  expect working > 200
}

test "a bridge goes with an old exception that a rename drops" {
  var project = cases.bridged(Project { twins: cases.missing_passcode() }, 1, ["Verify"], [])
  project.twins.left.remove_action(0, "Quick PIN")
  rename_action(edit project, Action { side: :left, screen: 0, name: "Show PIN" }, "Quick PIN")
  expect project.rulings.is_empty() and project.twins.bridges.is_empty()
}

test "a broken bridge is kept when another action takes its tap's name, but never twice" {
  var project = cases.signed_in(cases.sign_in())
  project.twins.left.remove_action(0, "Look")
  project.twins.left.link(0, "Scan", 1)
  if each(false, true) {
    project = cases.bridged(project, 0, ["Scan"], ["Sign in", "Enter PIN"])
  }

  rename_action(edit project, Action { side: :left, screen: 0, name: "Scan" }, "Look")
  expect project.twins.bridges.map(it => it.works(project.twins)) == [true]
}
