import ./comparison { Comparison }
import ./random_apps { Place, Sample, Word }

// A ruling with a reason of its own at each difference.
fn with_reasons(edit project: Project, about: Str) {
  for i, finding in Comparison(copy project.twins).findings {
    project.rulings[finding.difference] = :exception("{about} {i}")
  }
}

// Each difference that's found, by its screens and its ruling, so with no action's name.
fn decisions(project: Project) -> List<Text> {
  Comparison(copy project.twins).findings.map(finding => {
    reason = if project.rulings.get(finding.difference) is some(:exception(why)) {
      Text(why)
    } else {
      "undecided"
    }

    "{finding.difference.pair.left}, {finding.difference.pair.right}: {reason}"
  })
}

// The second app's names are in capitals, so that only the analyst's pairings match them up.
fn paired_by_hand(sample: Sample) -> Twins {
  drawn = sample.twins()
  var twins = Twins { left: drawn.left, right: drawn.right }
  for id, screen in drawn.right.screens {
    for name, _ in screen.actions { twins.right.rename_action(id, name, name.upper_ascii()) }
  }

  for tap in Word.all.map(it => Tap { left: it.name, right: it.name }) + drawn.pairings.keys() {
    twins.pairings.add(Tap { ..tap, right: tap.right.upper_ascii() })
  }

  twins
}

test "new names for actions that were paired by hand change no difference and no decision" (
  earlier: Sample,
  sample: Sample,
  renames: List<(Side, Place, u8)>,
) {
  // Some of the rulings were made when the apps were different, and don't apply just now.
  var project = Project { twins: paired_by_hand(earlier) }
  with_reasons(edit project, "Earlier")
  project.twins = paired_by_hand(sample)
  with_reasons(edit project, "Now")
  (before, reasons) = (decisions(project), project.rulings.values())
  for i, (side, screen, position) in renames {
    names = project.twins.flow(side).screens[screen].actions.keys()
    if names.is_empty() { continue }
    rename_action(
      edit project,
      Action { side, screen, name: names[Int(position) % names.size] },
      "Name {i}",
    )
    expect decisions(project) == before and project.rulings.values() == reasons
  }
}
