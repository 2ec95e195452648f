import json
import ./cases
import ./example { example_twins }
import ./random_apps { tangle, with_ways_back }
import ./report
import ./stage { Stage }

fn ruling_on_all(comparison: Comparison, ruling: Ruling) -> Map<Difference, Ruling> {
  Map.of(comparison.findings, finding => (finding.difference, ruling))
}

test "the example's differences are found, shortest first" {
  expect cases.routes(example_twins(), :left) == [
    "Unlock, Cards, Show PIN",
    "Unlock, Cards, Freeze",
    "Unlock, Pay someone, New payee, Continue",
    "Unlock, Pay someone, New payee, Continue",
    "Unlock, Pay someone, Choose payee, Continue, Cancel",
    "Unlock, Pay someone, Choose payee, Continue, Send",
  ]
}

test "the verdict follows the rulings, but exceptions don't make apps equivalent" {
  comparison = Comparison(example_twins())
  var rulings = ruling_on_all(comparison, :exception("Agreed"))
  expect verdict(comparison, rulings) == :only_exceptions
  rulings[comparison.findings[2].difference] = :correct(:left)
  expect verdict(comparison, rulings) == :changes_due
  rulings.swap_remove(comparison.findings[5].difference)
  expect verdict(comparison, rulings) == :undecided
  expect verdict(Comparison(Project.blank().twins), rulings) == :equivalent
}

test "an exception doesn't cover a new way to the same two screens" {
  var twins = example_twins()
  rulings = ruling_on_all(Comparison(twins), :exception("Agreed"))
  pair = Comparison(twins).findings[0].difference.pair
  twins.left.link(1, "PIN", pair.left)
  twins.right.link(2, "PIN", pair.right)
  expect verdict(Comparison(twins), rulings) == :undecided
}

test "an exception lapses when one of its screens changes kind" {
  var twins = example_twins()
  rulings = ruling_on_all(Comparison(twins), :exception("Agreed"))
  twins.left.set_kind(Comparison(twins).findings[0].difference.pair.left, :confirmation)
  expect verdict(Comparison(twins), rulings) == :undecided
}

test "the screens beyond a difference are listed as unchecked, but not the skipped ones" {
  twins = example_twins()
  comparison = Comparison(twins)
  titles = [Side.left, Side.right].map(side => {
    unchecked_screens(comparison, side).map(id => twins.flow(side).screens[id].title).join(", ")
  })

  expect titles == ["Your PIN", "Receipt, Card locked"]
}

test "a project reads back as it was saved" {
  twins = example_twins()
  project = Project { twins, rulings: ruling_on_all(Comparison(twins), :exception("Agreed")) }
  expect json.try_decode<Project>(json.encode(project)) == project
}

test "a screen that nothing leads to isn't counted as unchecked" {
  var twins = Project.blank().twins
  _ = twins.left.add_screen("Draft")
  expect unchecked_screens(Comparison(twins), :left).is_empty()
}

const saved_file: Str = embed "saved_project.json"

test "a file with every part of the format is read" {
  project = read_file(saved_file)
  text = report.markdown(Stage(project), :right)
  expect text.contains("- [ ] On “Home”, make “Show PIN” lead to “Passcode” instead of “PIN”.")
  expect text.contains("- Only Android offers “Copy”\n") and text.ends_with("- Reason: A trial\n")
}

test "a project's bridges read back, but not without their exception" {
  project = cases.paid(cases.signed_in(cases.sign_in()))
  text = json.encode(project)
  expect read_file(text) == project and project.twins.bridges.size == 2
  expect read_file(text.replace(`{"exception":"Agreed"}`, `{"correct":"left"}`)) fails BadFile {
    ..,
  }
}

test "a new reason keeps an exception's bridges, and any other decision removes just those" {
  var project = cases.bridged(cases.signed_in(cases.sign_in()), 1, ["Send"], [])
  (first, second) = (copy project.twins.bridges.key_at(0), copy project.twins.bridges.key_at(1))
  project.decide(first.from, Ruling.exception("Agreed again"))
  expect project.twins.bridges.keys() == [first, second]
  decisions: List<Ruling?> = [none, Ruling.correct(:left), Ruling.correct(:right)]
  project.decide(first.from, decisions[each(0..3)])
  expect project.twins.bridges.keys() == [second]
}

test "a bridge is only added if it ends in step and has an exception, and only once" {
  bridge = copy cases.signed_in(cases.sign_in()).twins.bridges.key_at(0)
  var project = Project { twins: cases.sign_in() }
  project.add_bridge(bridge)
  project.decide(bridge.from, Ruling.exception("Agreed"))
  project.add_bridge(Bridge { ..bridge, right: bridge.right[..1] })
  expect project.twins.bridges.is_empty()
  for _ in 0..2 { project.add_bridge(bridge) }
  expect project.twins.bridges.keys() == [bridge]
}

test "in equivalent flows, each reachable screen is checked or skipped, whatever its ways back" {
  var skipped = 0, stopped_on = 0
  for seed in 0..1000 {
    app = with_ways_back(tangle(seed).sample.twins(), seed).left
    comparison = Comparison(Twins { left: app, right: app })
    expect comparison.is_equivalent() and unchecked_screens(comparison, :left).is_empty()
    for id in app.reachable() {
      is_checked = comparison.walk.visits.any((pair, _) => pair.left == id)
      expect is_checked == (arrive(app, id).screen == id)
      if app.screens[id].way_back is none { continue }
      if is_checked { stopped_on += 1 } else { skipped += 1 }
    }
  }

  expect skipped > 50 and stopped_on > 50
}
