import ./cases { following }
import ./changes { ship }
import ./project { Project }

// The edits in Android's list, from top to bottom.
fn listed_edits(project: Project) -> List<Text> {
  text = markdown(Comparison(copy project.twins), project.rulings, :right)
  text.lines().filter_map(line => line.strip_prefix("- [ ] ").map(it => Text(it)))
}

fn expect_three_screens_in_either_order(project: Project) {
  differences = project.rulings.keys()
  for order in [differences, differences.reversed()] {
    var shipped = project
    ship(edit shipped, order[0])
    expect shipped.twins.right.screens.size == 3
    ship(edit shipped, order[1])
    expect shipped.twins.right.screens.size == 3 and Comparison(shipped.twins).is_equivalent()
  }
}

test "two swapped links are pointed at the right screens, and nothing is removed" {
  project = following(cases.swapped_links(), :left)
  expect listed_edits(project) == [
    "On “Home”, make “Cards” lead to “Card” instead of “Help”.",
    "On “Home”, make “Help” lead to “Help” instead of “Card”.",
  ]

  expect_three_screens_in_either_order(project)
}

test "a screen that two items need is added once" {
  project = following(cases.missing_passcode(), :left)
  expect listed_edits(project) == [
    "Add an identity check, “Passcode”, where “Verify” leads to “PIN”.",
    "On “Home”, make “Show PIN” lead to “Passcode” instead of “PIN”.",
    "On “Home”, make “Quick PIN” lead to “Passcode” instead of “PIN”.",
  ]

  expect_three_screens_in_either_order(project)
}
