import ./cases { change_at, following, links, links_followed, with_all_shipped }
import ./example { example_twins }
import ./flow { Name }
import ./outline { outline, screen }
import ./picks { change_for, change_if_picked }
import ./project { Project, Ruling }
import ./random_apps { Sample }
import ./random_banks { Draw, slipped_bank, project_with_bridges, project_with_ways_back }
import ./shipping { mark_as_shipped }
import ./skipping { arrive }
import ./twins { Twins }

test "a change says what to add, redirect and remove" {
  example = example_twins()
  expect change_at(example, :right, position: 0).edits == [
    "Add an identity check, “Passcode”, where “Verify” leads to “Card PIN” and “Cancel” leads to “Wallet”.",
    "On “Wallet”, make “Show PIN” lead to “Passcode” instead of “Card PIN”.",
  ]

  expect change_at(example, :right, position: 4).edits
    == ["On “Check and send”, make “Cancel” lead to “Overview” instead of “Recipients”."]
  expect change_at(example, :right, position: 5).edits
    == ["On “On its way”, remove “Share receipt”.", "Remove “Receipt”, which is no longer reached."]
  expect change_at(example, :left, position: 5).edits == [
    "Add an ordinary screen, “Receipt”, where “Close” leads to “Payment sent”.",
    "On “Payment sent”, add “Share receipt”, leading to “Receipt”.",
  ]
}

test "the example's changes about its safeguards, its code and its Cancel are worked out for either team" {
  example = example_twins()
  expect change_at(example, :left, position: 0).edits == [
    "On “Your card”, make “Show PIN” lead to “Your PIN” instead of “Passcode”.",
    "Remove “Passcode”, which is no longer reached.",
  ]

  expect change_at(example, :left, position: 1).edits == [
    "Add a confirmation, “Lock this card?”, where “Confirm” leads to “Card frozen” and “Cancel” leads to “Your card”.",
    "On “Your card”, make “Freeze” lead to “Lock this card?” instead of “Card frozen”.",
  ]

  expect change_at(example, :right, position: 1).edits == [
    "On “Wallet”, make “Lock card” lead to “Card locked” instead of “Lock this card?”.",
    "Remove “Lock this card?”, which is no longer reached.",
  ]

  expect change_at(example, :left, position: 2).edits == ["On “Text code”, remove “Resend code”."]
  expect change_at(example, :right, position: 2).edits
    == ["On “One-time code”, add “Resend code”, leading to “One-time code”."]
  expect change_at(example, :left, position: 3).edits
    == ["On “Text code”, add “Send again”, leading to “Text code”."]
  expect change_at(example, :right, position: 3).edits
    == ["On “One-time code”, remove “Send again”."]
  expect change_at(example, :left, position: 4).edits
    == ["On “Review payment”, make “Cancel” lead to “Payees” instead of “Home”."]
}

test "following one app throughout makes the example equivalent, in two rounds" (correct: Side) {
  var project = Project { twins: example_twins() }, counts = List<Int>()
  for _ in 0..3 {
    findings = Comparison(project.twins).findings
    counts.push(findings.size)
    for finding in findings { project.rulings[finding.difference] = :correct(correct) }
    project = with_all_shipped(project)
  }

  // The second round is for "Copy PIN", which lay beyond the missing identity check.
  expect counts == [6, 1, 0]
  expect project.twins.flow(correct) == example_twins().flow(correct)
}

test "shipping a change twice does nothing more" {
  var project = Project { twins: example_twins() }
  change = change_at(project.twins, :right)
  project.rulings[change.finding.difference] = :correct(:left)
  mark_as_shipped(edit project, change)
  once = project
  mark_as_shipped(edit project, change)
  expect project == once and project.rulings.is_empty() and project.twins != example_twins()
}

test "a change has edits unless it says that it can't be worked out" (sample: Sample, team: Side) {
  comparison = Comparison(sample.twins())
  for finding in comparison.findings {
    change = change_for(Stage { comparison }, finding, team)
    expect change.edits.is_empty() == (change.status == :unknown)
  }
}

test "an app that lacks a step of a payment can still pay afterwards" {
  android = with_all_shipped(following(cases.missing_purpose(), :left)).twins.right
  expect links(android, "Review") == ["Send: Sent"] and links(android, "Sent") == ["Done: Home"]
  expect not links(android, "Amount").has("Next: Amount")
}

test "a Back that goes to the wrong list doesn't cost that list its own link" {
  android = with_all_shipped(following(cases.wrong_list(), :left)).twins.right
  expect links(android, "Cards") == ["Open: Card", "Back: Home"]
}

fn with_tab_bar(cards_lead_to: Name) -> Flow {
  bar: List<(Name, Name)> = [("Home", "Home"), ("Help", "Help")]
  outline("App", [
    screen("Home", [("Cards", cards_lead_to), ("Loans", "Loan"), ("Wallet", "Card")] + bar),
    screen("Card", [("Freeze", "Home")] + bar),
    screen("Loan", [("Repay", "Repaid")] + bar),
    screen("Repaid", bar, kind: :success),
    screen("Help", bar),
  ])
}

test "one wrong link in an app with a tab bar doesn't cost another screen its action" {
  // The bar keeps "Card" and "Loan" in step, so the link shows up as two actions with no partner.
  twins = Twins { left: with_tab_bar("Card"), right: with_tab_bar("Loan") }
  android = with_all_shipped(following(twins, :left)).twins.right
  expect links(android, "Loan") == ["Repay: Repaid", "Home: Home", "Help: Help"]
}

fn expect_changed_taps_to_work(project: Project) {
  for difference, ruling in project.rulings {
    :correct(side) = ruling else continue
    team = side.other()
    shipped = Stage(project).after_change(difference, team) else continue
    (before, after) = (project.twins.flow(team), shipped.flow(team))
    for finding in Comparison(copy shipped.comparison.walk.twins).findings {
      :parting(by, _, _) = finding.difference.gap else continue
      (from, action) = (by.map(it => it.from.on(team)), by.map(it => Text(it.tap.on(team))) else "")
      for (id, name, to) in links_followed(after, from, action) {
        was = if id is some(on) { before.screens.get(on)?.actions.get(name) } else { before.start }
        expect was == to
      }
    }
  }
}

test "the apps never part ways on a tap that was just added or redirected" (draw: Draw) {
  expect_changed_taps_to_work(draw.project())
}

test "in 300 copies of a bank, the apps never part ways on a tap that was just changed" {
  for seed in 0..300 { expect_changed_taps_to_work(slipped_bank(seed).project()) }
}

test "in 600 projects with ways back, the apps never part ways on a tap that was just changed" {
  for seed in 0..600 { expect_changed_taps_to_work(project_with_ways_back(seed)) }
}

test "in 600 projects with bridges, the apps never part ways on a tap that was just changed" {
  for seed in 0..600 { expect_changed_taps_to_work(project_with_bridges(seed)) }
}

test "in 600 projects with bridges, no item breaks one" {
  var beyond = 0
  for seed in 0..600 {
    project = project_with_bridges(seed)
    stage = Stage(project)
    for team in Side.all {
      for change in change_list(stage, team).changes {
        var shipped = copy project
        mark_as_shipped(edit shipped, change)
        after = Comparison(shipped.twins)
        expect project.twins.bridges.all(
          it => after.crosses(it) or not stage.comparison.crosses(it)
        )
        if change.can_ship and change.finding.route.any(it => it is :apart(_, _)) { beyond += 1 }
      }
    }
  }

  expect beyond > 50
}

test "what's shown before a pick is what's shown after it, though it removes bridges" {
  for seed in 0..300 {
    project = project_with_bridges(seed)
    comparison = Comparison(copy project.twins)
    for finding in comparison.findings {
      if not project.twins.bridges.any(it => it.from == finding.difference) { continue }
      team = Side.all[seed / 2 % 2]
      var picked = copy project
      picked.decide(finding.difference, Ruling.correct(team.other()))
      after = Comparison(copy picked.twins)
      found = after.findings.first_where(it => it.difference == finding.difference) else never
      expect change_if_picked(Stage(project), finding, team)
        == change_for(Stage(picked), found, team)
    }
  }
}

test "an item beyond a bridge can be taken care of by another" {
  var twins = cases.sign_in()
  twins.right = twins.left
  twins.right.set_kind(0, :ordinary)
  twins.right.set_kind(3, :ordinary)
  for side in Side.all { twins.flow(side).link(2, "Pay now", 3) }
  var project = cases.bridged(Project { twins }, 0, ["Look"], ["Look"])
  comparison = Comparison(copy project.twins)
  for finding in comparison.findings[1..] { project.rulings[finding.difference] = :correct(:left) }
  expect change_list(Stage(project), :right).changes.map(it => it.status) == [:worked_out, :covered]
}

// A page that worked nothing out would keep every other rule here.
test "more than nine in ten of the items for 300 copies of a bank are worked out or taken care of" {
  var items = 0, unknown = 0
  for seed in 0..300 {
    project = slipped_bank(seed).project()
    changes = change_list(Stage(project), :right).changes
    items += changes.size
    unknown += changes.count(it => it.status == :unknown)
  }

  expect unknown * 10 < items
}

test "a shipped change that takes an action from a notice clears its way back" {
  // Android's tips lead round in a ring, so they aren't skipped, and their actions are compared.
  home = screen("Home", [("Pay", "Tips")])
  var twins = cases.apps(
    [home, screen("Tips", [("Again", "Tips")])],
    [home, screen("Tips", [("Again", "Tips"), ("Back", "Home")])],
  )

  cases.choose_way_back(edit twins.right, "Tips", "Back")
  android = with_all_shipped(following(twins, :left)).twins.right
  expect links(android, "Tips") == ["Again: Tips"] and android.screens[1].way_back is none
}

test "in 600 projects, no change redirects a skipped screen's way back" {
  for seed in 0..600 {
    project = project_with_ways_back(seed)
    future = with_all_shipped(project).twins
    for team in Side.all {
      (before, after) = (project.twins.flow(team), future.flow(team))
      expect after.flaw() is none
      for id, was in before.screens {
        back = was.way_back else continue
        to = after.screens.get(id)?.actions.get(back) else continue
        expect to == was.actions[back] or arrive(before, id).screen == id
      }
    }
  }
}
