import ./cases { apps, following, full_list, with_all_shipped }
import ./comparison { Comparison, Difference }
import ./outline { Entry, notice, screen }
import ./project { Project, Ruling }
import ./random_banks { Draw, slipped_bank, project_with_bridges, project_with_ways_back }
import ./shipping { mark_as_shipped }
import ./team { app_of, carry_out, read_items, screens_needed }
import ./twins { Tap }

fn items_of(project: Project, team: Side) -> List<List<Text>> {
  read_items(markdown(Stage(project), team))
}

// The edits in Android's list, from top to bottom.
fn listed_edits(project: Project) -> List<Text> { items_of(project, :right).flat_map(it => it) }

fn expect_three_screens_in_either_order(project: Project) {
  changes = change_list(Stage(project), :right).changes
  for order in [changes, changes.reversed()] {
    var shipped = project
    mark_as_shipped(edit shipped, order[0])
    expect shipped.twins.right.screens.size == 3
    mark_as_shipped(edit shipped, order[1])
    expect shipped.twins.right.screens.size == 3 and Comparison(shipped.twins).is_equivalent()
  }
}

test "two swapped links are pointed at the right screens, and nothing is removed" {
  project = following(cases.swapped_links(), :left)
  expect listed_edits(project) == [
    "On “Home”, make “Cards” lead to “Card” instead of “Help”.",
    "On “Home”, make “Help” lead to “Help” instead of “Card”.",
  ]

  expect_three_screens_in_either_order(project)
}

test "a screen that two items need is added once" {
  project = following(cases.missing_passcode(), :left)
  expect listed_edits(project) == [
    "Add an identity check, “Passcode”, where “Verify” leads to “PIN”.",
    "On “Home”, make “Show PIN” lead to “Passcode” instead of “PIN”.",
    "On “Home”, make “Quick PIN” lead to “Passcode” instead of “PIN”.",
  ]

  expect_three_screens_in_either_order(project)
}

test "swapped links are pointed at the right screens when each app has its own titles" {
  var twins = cases.swapped_links()
  twins.right.retitle(1, "Wallet")
  twins.right.retitle(2, "Support")
  project = following(twins, :left)
  expect listed_edits(project) == [
    "On “Home”, make “Cards” lead to “Wallet” instead of “Support”.",
    "On “Home”, make “Help” lead to “Support” instead of “Wallet”.",
  ]

  expect_three_screens_in_either_order(project)
}

test "a screen that one item cuts off is reworked by the next, and not removed and added again" {
  var twins = cases.swapped_links()
  twins.right.set_kind(2, :error)
  expect listed_edits(following(twins, :left)) == [
    "On “Home”, make “Cards” lead to “Card” instead of “Help”.",
    "On “Home”, make “Help” lead to “Help” instead of “Card”.",
    "Make “Help” an ordinary screen.",
  ]
}

test "a screen that's cut off is still removed if no item that's due needs it" {
  var project = following(cases.swapped_links(), :left)
  project.rulings[project.rulings.key_at(1)] = :exception("Agreed")
  expect listed_edits(project).last() == "Remove “Help”, which is no longer reached."
}

test "an old draft isn't taken for a missing screen whose actions lead elsewhere" {
  (home, help) = (screen("Home", [("Help", "Help")]), screen("Help", [("Call", "Home")]))
  twins = apps(
    [screen("Home", [("Help", "Topics")]), screen("Topics", [("Next", "Help")]), help],
    [home, help, screen("Draft", [("Next", "Home")])],
  )

  expect listed_edits(following(twins, :left))[0].starts_with("Add an ordinary screen, “Topics”")
}

test "an unreachable screen is put back to use by its title only if the capitals match too" {
  var twins = apps(
    [screen("Home", [("Refresh", "Home"), ("Help", "Help")]), screen("Help", [])],
    [screen("Home", [("Refresh", "Home")]), screen("Help", [])],
  )

  expect listed_edits(following(twins, :left)) == ["On “Home”, add “Help”, leading to “Help”."]
  twins.right.retitle(1, "HELP")
  expect listed_edits(following(twins, :left)) == [
    "Add an ordinary screen, “Help 2”, with no actions.",
    "On “Home”, add “Help”, leading to “Help 2”.",
  ]
}

test "an item that would undo one above it isn't worked out" {
  // Android has one screen where iPhone has two, and only one of them offers "Save".
  twins = apps(
    [
      screen("Home", [("Cards", "Card"), ("Loans", "Loans")]),
      screen("Card", [("Save", "Home"), ("Back", "Home")]),
      screen("Loans", [("Open", "Loan")]),
      screen("Loan", [("Back", "Home")]),
    ],
    [
      screen("Home", [("Cards", "Details"), ("Loans", "Loans")]),
      screen("Loans", [("Open", "Details")]),
      screen("Details", [("Save", "Loans"), ("Back", "Home")]),
    ],
  )

  project = following(twins, :left)
  expect items_of(project, :right)
    == [["On “Details”, make “Save” lead to “Home” instead of “Loans”."], []]
  expect Comparison(with_all_shipped(project).twins).findings.size == 1

  // Its change would work by itself, but the list doesn't say what that is.
  var shipped = copy project
  mark_as_shipped(edit shipped, change_list(Stage(project), :right).changes[1])
  expect shipped == project
}

// "Share" is left undecided. It's only there so that its screen differs, and may be changed.
fn without_sharing(twins: Twins) -> Project {
  var project = following(twins, :left)
  project.rulings.retain((difference, _) => difference.gap != :extra(:left, "Share"))
  project
}

test "an item isn't said to be taken care of when its tap has merely been removed" {
  twins = apps(
    [
      screen("Home", [("Loans", "Loan"), ("Cards", "Card")]),
      screen("Loan", [("Back", "Home")]),
      screen("Card", [("Save", "Home"), ("Back", "Home"), ("Share", "Card")]),
    ],
    [
      screen("Home", [("Loans", "Details"), ("Cards", "Details")]),
      screen("Details", [("Save", "Details"), ("Back", "Home")]),
    ],
  )

  changes = change_list(Stage(without_sharing(twins)), :right).changes
  expect changes[0].edits == ["On “Details”, remove “Save”."]
  expect changes[1].status == :unknown and not changes[1].can_ship
}

test "an item isn't said to be taken care of when its route then ends on another screen that lacks the same action" {
  home = screen("Home", [("Pay", "Amount"), ("Help", "Chat"), ("Next", "Tips")])
  others: List<Entry> = [screen("Tips", [("Help", "Tips")]), screen("Chat", [])]
  twins = apps(
    [home, screen("Amount", [("Next", "Home")])] + others,
    [home, screen("Amount", [("Next", "Amount")])] + others,
  )

  // The last item sends "Next" to "Tips", which has "Help" but not "Pay".
  changes = full_list(twins, :right)
  expect changes.map(it => wording.headline(twins, it.finding.difference))[..2]
    == ["Only iPhone offers “Pay”", "Only iPhone offers “Help”"]
  expect changes.map(it => it.status) == [:unknown, :covered, :worked_out]
}

test "an item is taken care of even if only one app has a notice on its route" {
  var twins = cases.missing_passcode()
  twins.right = twins.left
  twins.right.set_kind(1, :ordinary)
  tip = twins.right.add_screen("Tip")
  twins.right.link(tip, "OK", 1)
  twins.right.set_skippable(tip, true)
  twins.right.link(0, "Quick PIN", tip)
  changes = full_list(twins, :right)
  expect changes.map(it => it.status) == [:worked_out, :covered]
}

test "an item doesn't edit a notice that another would remove if it were shipped first" {
  (home, end) = (screen("Home", [("Pay", "Amount")]), screen("End", []))
  twins = apps(
    [
      home,
      screen("Amount", [("Next", "Tip"), ("Help", "Tip"), ("Share", "Amount")]),
      screen("Tip", [("Next", "End")]),
      end,
    ],
    [
      home,
      screen("Amount", [("Next", "Amount"), ("Help", "Tip")]),
      notice("Tip", "Next", "End"),
      end,
    ],
  )

  expect items_of(without_sharing(twins), :right)
    == [[], ["On “Amount”, remove “Help”.", "Remove “Tip”, which is no longer reached."], []]
  expect_lists_to_work(without_sharing(twins))
}

test "a list never adds a screen under the title of a notice that it removed" {
  twins = apps(
    [
      screen("Home", [("Cards", "Card")]),
      screen("Card", [("Back", "Home"), ("Tips", "Tips")]),
      screen("Tips", []),
    ],
    [
      screen("Home", [("Cards", "Card"), ("News", "Tips")]),
      screen("Card", [("Back", "Home")]),
      notice("Tips", "OK", "Home"),
    ],
  )

  expect_lists_to_work(following(twins, :left))
}

test "an item doesn't count on a screen that another would remove if it were shipped first" {
  expect_lists_to_work(following(slipped_bank(353).project().twins, :right))
}

test "the forecast is of both lists as they're written, even where they cross" {
  var twins = cases.missing_passcode()
  twins.right = twins.left
  twins.right.set_kind(1, :confirmation)
  var project = following(twins, :left)
  project.rulings[project.rulings.key_at(1)] = :correct(:right)
  expect_lists_to_work(project)
  future = with_all_shipped(project).twins
  expect future.left.screens[1].kind == :confirmation and future.right.screens[1].kind == :identity
}

test "a list doesn't make the very change that it says to leave alone" {
  // Android asks for a mere confirmation. That's agreed for "Quick PIN", but not for "Show PIN".
  var twins = cases.missing_passcode()
  twins.right = twins.left
  twins.right.set_kind(1, :confirmation)
  var project = following(twins, :left)
  project.rulings[project.rulings.key_at(1)] = :exception("Agreed")
  expect exceptions(Stage(with_all_shipped(project))).size == 1
}

fn expect_lists_to_work(project: Project) {
  comparison = Comparison(copy project.twins)
  future = with_all_shipped(project).twins
  for team in Side.all {
    items = items_of(project, team)
    built = carry_out(app_of(project.twins.flow(team)), items)
    expect built == app_of(future.flow(team))

    var in_order = project
    for i, change in change_list(Stage(project), team).changes {
      if not items[i].is_empty() { mark_as_shipped(edit in_order, change) }

      // Shipped out of its turn, an item still leaves each screen that another one needs.
      var early = project
      mark_as_shipped(edit early, change)
      (had, has) = (app_of(project.twins.flow(team)), app_of(early.twins.flow(team)))
      expect items[i].is_empty() or early.twins != project.twins
      for j, item in items {
        if items[i].is_empty() or j == i { continue }
        expect item.flat_map(screens_needed)
          .all(it => has.screens.has(it) or not had.screens.has(it))
      }
    }

    expect built == app_of(in_order.twins.flow(team))
  }
}

test "a list that's carried out as written gives the app that was forecast" (draw: Draw) {
  expect_lists_to_work(draw.project())
}

test "in 300 copies of a bank, a list that's carried out gives the app that was forecast" {
  for seed in 0..300 { expect_lists_to_work(slipped_bank(seed).project()) }
}

test "in 600 projects with bridges, a list that's carried out gives the app that was forecast" {
  for seed in 0..600 { expect_lists_to_work(project_with_bridges(seed)) }
}

test "in 600 projects with ways back, a list that's carried out gives the app that was forecast" {
  for seed in 0..600 { expect_lists_to_work(project_with_ways_back(seed)) }
}

// The page works the list out again after each item is shipped, so this takes each item from the
// list of that moment. Returns how many of them had lost their "Mark as shipped" by then.
fn ship_from_fresh_lists(project: Project, team: Side) -> Int {
  first = change_list(Stage(project), team)
  var now = copy project, lost = 0
  for change in first.changes.filter(it => it.status == :worked_out) {
    fresh = change_list(Stage(now), team).changes
    item = fresh.first_where(it => it.finding.difference == change.finding.difference)
    if item is some(shown) and shown.can_ship {
      mark_as_shipped(edit now, shown)
    } else {
      lost += 1
    }
  }

  expect lost > 0 or now.twins.flow(team) == first.outcome
  lost
}

test "the lists for 300 copies of a bank can be shipped in order, though each is worked out again" {
  team = each(Side.left, Side.right)
  for seed in 0..300 {
    expect ship_from_fresh_lists(following(slipped_bank(seed).project().twins, team.other()), team)
      == 0
  }
}

// README.md gives this limit. Shipping the first items lets one that clashed with them be worked
// out, and a later item then clashes with that.
test "in a rare list, an item can no longer be worked out once those above it are shipped" {
  home = screen("Home", [("Pay", "Tip"), ("Help", "Help")])
  var twins = apps(
    [home, notice("Tip", "Next", "Help"), screen("Help", [("Next", "Help")])],
    [
      home,
      screen("Tip", [("Next", "Help"), ("Back", "Tip"), ("Help", "Help")]),
      screen("Help", [("Next", "Help")], kind: :error),
    ],
  )

  twins.right.set_skippable(1, true)
  expect ship_from_fresh_lists(following(twins, :left), :right) == 1
  expect ship_from_fresh_lists(following(slipped_bank(5830).project().twins, :right), :left) == 0
}

// The second app is called Android and has "A " before each action's name, so that the two apps
// share no name, but pair the same actions as they did.
fn in_own_words(draw: Draw) -> Twins {
  drawn = draw.project().twins
  var twins = Twins { left: drawn.left, right: drawn.right }
  twins.right.rename("Android")
  for id, screen in drawn.right.screens {
    for name, _ in screen.actions {
      twins.right.rename_action(id, name, "A {name}")
      twins.pairings.add(Tap { left: name, right: "A {name}" })
    }
  }

  for tap in drawn.pairings {
    twins.pairings.add(Tap { left: tap.left, right: "A {tap.right}" })
  }

  twins
}

test "each headline in a list names an action as its team does, or as the app that offers it" (
  draw: Draw,
  team: Side,
) {
  twins = in_own_words(draw)
  comparison = Comparison(copy twins)
  var rulings = following(twins, team.other()).rulings
  for i, finding in comparison.findings {
    if i % 2 == 1 { rulings[finding.difference] = :exception("Agreed") }
  }

  headlines = markdown(Stage { comparison, rulings }, team)
    .lines()
    .filter(it => it.starts_with("## ") or it.starts_with("- ") and not it.starts_with("- [ ]"))
  for line in headlines {
    (before, some(name)) = line.cut_text("“") else continue
    is_androids = if before.contains(" offers ") {
      before.contains("Android")
    } else {
      team == :right
    }

    expect name.starts_with("A ") == is_androids
  }
}

test "a team that follows an exception's route in its own app comes to the screen that it names" (
  draw: Draw,
  team: Side,
) {
  twins = in_own_words(draw)
  comparison = Comparison(copy twins)
  var rulings = Map<Difference, Ruling>()
  for i, finding in comparison.findings {
    rulings[finding.difference] = :exception("Agreed\nin {i}.")
  }

  app = app_of(twins.flow(team))
  entries = markdown(Stage { comparison, rulings }, team).split_text("\n- ").list()[1..]
  expect entries.size == comparison.findings.size
  for i, entry in entries {
    expect entry.contains("Agreed in {i}.") and entry.contains("Open the app")
    var title = copy app.start
    route = (entry.cut_text("Open the app").1 else "").cut('\n').0
    for action in route.split_text(" → ").list()[1..] { title = app.screens[title].actions[action] }

    pair = comparison.findings[i].difference.pair
    expect title == twins.screen(team, pair).title
    for side in Side.all {
      (name, shown) = (twins.flow(side).name, twins.screen(side, pair).title)
      expect entry.contains("{name} shows “{shown}”") or entry.contains("“{shown}” in {name}")
    }
  }
}
