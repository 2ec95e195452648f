import ./cases { following, links }
import ./example { example_twins }
import ./outline { outline, screen }
import ./random_apps { Sample }
import ./twins { Twins }

fn example_change(number: Int, team: Side) -> Change {
  comparison = Comparison(example_twins())
  change_for(comparison, comparison.findings[number], team)
}

test "a change says what to add, redirect and remove" {
  expect example_change(0, :right).edits == [
    "Add an identity check, “Passcode”, where “Verify” leads to “Card PIN” and “Cancel” leads to “Wallet”.",
    "On “Wallet”, make “Show PIN” lead to “Passcode” instead of “Card PIN”.",
  ]

  expect example_change(4, :right).edits
    == ["On “Check and send”, make “Cancel” lead to “Overview” instead of “Recipients”."]
  expect example_change(5, :right).edits
    == ["On “On its way”, remove “Share receipt”.", "Remove “Receipt”, which is no longer reached."]
  expect example_change(5, :left).edits == [
    "Add an ordinary screen, “Receipt”, where “Close” leads to “Payment sent”.",
    "On “Payment sent”, add “Share receipt”, leading to “Receipt”.",
  ]
}

test "a change that takes away a safeguard is flagged, and one that adds one isn't" {
  flags = [Side.left, Side.right].map(team => {
    List.filled_by(6, number => example_change(number, team).drops_safeguard)
  })

  expect flags[0] == [true, false, false, false, false, false]
  expect flags[1] == [false, true, false, false, false, false]
}

test "copying a shortcut round a confirmation is flagged" {
  left = outline("iPhone", [
    screen("Home", [("Pay", "Sure?")]),
    screen("Sure?", [("Yes", "Sent")], kind: :confirmation),
    screen("Sent", [], kind: :success),
  ])

  var right = left
  right.link(0, "Quick pay", 2)
  comparison = Comparison(Twins { left, right })
  expect change_for(comparison, comparison.findings[0], :left).drops_safeguard
  expect not change_for(comparison, comparison.findings[0], :right).drops_safeguard
}

test "following one app throughout makes the example equivalent, in two rounds" (correct: Side) {
  var project = Project { twins: example_twins() }, counts = List<Int>()
  for _ in 0..3 {
    findings = Comparison(project.twins).findings
    counts.push(findings.size)
    for finding in findings { project.rulings[finding.difference] = :correct(correct) }
    project = with_all_shipped(project)
  }

  // The second round is for "Copy PIN", which lay beyond the missing identity check.
  expect counts == [6, 1, 0]
  expect project.twins.flow(correct) == example_twins().flow(correct)
}

test "shipping a change twice does nothing more" {
  var project = Project { twins: example_twins() }
  difference = example_change(0, :right).finding.difference
  project.rulings[difference] = :correct(:left)
  ship(edit project, difference)
  once = project
  ship(edit project, difference)
  expect project == once and project.rulings.is_empty() and project.twins != example_twins()
}

test "no change is empty" (sample: Sample, team: Side) {
  comparison = Comparison(sample.twins())
  for finding in comparison.findings {
    expect not change_for(comparison, finding, team).edits.is_empty()
  }
}

test "swapping an identity check for a mere confirmation is flagged" {
  var twins = example_twins()
  twins.right.set_kind(0, :confirmation)
  comparison = Comparison(twins)
  change = change_for(comparison, comparison.findings[0], :left)
  expect change.edits == ["Make “Face check” a confirmation."] and change.drops_safeguard
}

test "an app that lacks a step of a payment can still pay afterwards" {
  android = with_all_shipped(following(cases.missing_purpose(), :left)).twins.right
  expect links(android, "Review") == ["Send: Sent"] and links(android, "Sent") == ["Done: Home"]
  expect not links(android, "Amount").has("Next: Amount")
}

test "a Back that goes to the wrong list doesn't cost that list its own link" {
  android = with_all_shipped(following(cases.wrong_list(), :left)).twins.right
  expect links(android, "Cards") == ["Open: Card", "Back: Home"]
}
