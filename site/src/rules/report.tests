import ./cases { following }
import ./changes { ship, with_all_shipped }
import ./project { Project }
import ./random_banks { Draw, slipped_bank }
import ./team { app_of, carry_out, read_items, screens_needed }

fn items_of(project: Project, team: Side) -> List<List<Text>> {
  read_items(markdown(Comparison(copy project.twins), project.rulings, team))
}

// The edits in Android's list, from top to bottom.
fn listed_edits(project: Project) -> List<Text> { items_of(project, :right).flat_map(it => it) }

fn expect_three_screens_in_either_order(project: Project) {
  differences = project.rulings.keys()
  for order in [differences, differences.reversed()] {
    var shipped = project
    ship(edit shipped, order[0])
    expect shipped.twins.right.screens.size == 3
    ship(edit shipped, order[1])
    expect shipped.twins.right.screens.size == 3 and Comparison(shipped.twins).is_equivalent()
  }
}

test "two swapped links are pointed at the right screens, and nothing is removed" {
  project = following(cases.swapped_links(), :left)
  expect listed_edits(project) == [
    "On “Home”, make “Cards” lead to “Card” instead of “Help”.",
    "On “Home”, make “Help” lead to “Help” instead of “Card”.",
  ]

  expect_three_screens_in_either_order(project)
}

test "a screen that two items need is added once" {
  project = following(cases.missing_passcode(), :left)
  expect listed_edits(project) == [
    "Add an identity check, “Passcode”, where “Verify” leads to “PIN”.",
    "On “Home”, make “Show PIN” lead to “Passcode” instead of “PIN”.",
    "On “Home”, make “Quick PIN” lead to “Passcode” instead of “PIN”.",
  ]

  expect_three_screens_in_either_order(project)
}

fn expect_lists_to_work(project: Project) {
  comparison = Comparison(copy project.twins)
  future = with_all_shipped(project).twins
  for team in Side.all {
    items = items_of(project, team)
    built = carry_out(app_of(project.twins.flow(team)), items)
    expect built == app_of(future.flow(team))

    var in_order = project
    for i, finding in due(comparison, project.rulings, team) {
      if not items[i].is_empty() { ship(edit in_order, finding.difference) }

      // Shipped out of its turn, an item still leaves each screen that another one needs.
      var early = project
      ship(edit early, finding.difference)
      (had, has) = (app_of(project.twins.flow(team)), app_of(early.twins.flow(team)))
      expect items[i].is_empty() or early.twins != project.twins
      for j, item in items {
        if items[i].is_empty() or j == i { continue }
        expect item.flat_map(screens_needed)
          .all(it => has.screens.has(it) or not had.screens.has(it))
      }
    }

    expect built == app_of(in_order.twins.flow(team))
  }
}

test "a list that's carried out as written gives the app that was forecast" (draw: Draw) {
  expect_lists_to_work(draw.project())
}

test "so does the list for each of 300 copies of a bank" {
  for seed in 0..300 { expect_lists_to_work(slipped_bank(seed).project()) }
}
