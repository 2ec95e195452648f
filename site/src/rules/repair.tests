import ./cases { apps, links, choose_way_back }
import ./example { example_twins }
import ./outline { notice, outline, screen }
import ./random_apps { Sample }

fn repair_first(twins: Twins, correct: Side) -> Flow {
  comparison = Comparison(twins)
  repaired(comparison, comparison.findings[0].difference, correct)
}

test "a missing identity check is put in front of the screen that the app already has" {
  android = repair_first(example_twins(), :left)
  expect links(android, "Wallet")[0] == "Show PIN: Passcode"
  expect links(android, "Passcode") == ["Verify: Card PIN", "Cancel: Wallet"]
  expect android.screens.size == example_twins().right.screens.size + 1
}

test "a screen that nothing leads to any more is removed" {
  iphone = repair_first(example_twins(), :right)
  expect links(iphone, "Your card")[0] == "Show PIN: Your PIN"
  expect links(iphone, "Passcode") == ["no such screen"]
}

test "a notice on the way to the wrong screen is kept, behind it if that's a safeguard" {
  var left = outline("iPhone", [
    screen("Home", [("Pay", "Code")]),
    screen("Code", [("Verify", "Amount")], kind: :identity),
    screen("Amount", [("Back", "Home")]),
  ])

  right = outline("Android", [
    screen("Home", [("Pay", "Tip")]),
    notice("Tip", "OK", "How much?"),
    screen("How much?", [("Back", "Home")]),
  ])

  guarded = repair_first(Twins { left, right }, :left)
  expect links(guarded, "Home") == ["Pay: Code"] and links(guarded, "Code") == ["Verify: Tip"]
  expect links(guarded, "Tip") == ["OK: How much?"]

  left.set_kind(1, :ordinary)
  android = repair_first(Twins { left, right }, :left)
  expect links(android, "Home") == ["Pay: Tip"] and links(android, "Tip") == ["OK: Code"]
  expect links(android, "Code") == ["Verify: How much?"]
}

test "a screen that's nearly right is reworked, and not replaced" {
  left = outline("iPhone", [
    screen("Home", [("Pay", "Review")]),
    screen("Review", [("Back", "Home"), ("Edit", "Home")], kind: :confirmation),
  ])

  right = outline("Android", [
    screen("Home", [("Pay", "Summary")]),
    screen("Summary", [("Back", "Home"), ("Help", "Home")]),
  ])

  android = repair_first(Twins { left, right }, :left)
  expect android.screens.size == 2 and android.screens[1].kind == :confirmation
  expect links(android, "Summary") == ["Back: Home", "Edit: Home"]
}

test "a repair removes the difference that it's for" (sample: Sample, correct: Side) {
  comparison = Comparison(sample.twins())
  for finding in comparison.findings {
    var twins = sample.twins()
    edit flow = twins.flow(correct.other())
    flow = repaired(comparison, finding.difference, correct)
    expect not Comparison(twins).has(finding.difference)
  }
}

test "a notice that another way passes through is left as it is" {
  left = outline("iPhone", [
    screen("Home", [("Pay", "Amount"), ("Cards", "Home")]),
    screen("Amount", [("Back", "Home")]),
  ])

  right = outline("Android", [
    screen("Home", [("Pay", "Tip"), ("Cards", "Tip")]),
    notice("Tip", "OK", "Amount"),
    screen("Amount", [("Back", "Home")]),
  ])

  android = repair_first(Twins { left, right }, :left)
  expect links(android, "Home") == ["Pay: Tip", "Cards: Home"]
  expect links(android, "Tip") == ["OK: Amount"]
}

test "a notice that the app opens on is left as it is" {
  others = [screen("Home", [("Help", "Help")]), screen("Help", [("Call", "Home")])]
  left = outline("iPhone", others)
  var right = outline("Android", [notice("Hello", "OK", "Home")] + others)
  right.link(1, "Help", 0)
  android = repair_first(Twins { left, right }, :left)
  expect links(android, "Home") == ["Help: Help"] and links(android, "Hello") == ["OK: Home"]
}

test "an unreached screen isn't reworked into one that would be skipped" {
  sorry = screen("Sorry", [], kind: :error)
  left = outline("iPhone", [screen("Home", [("Pay", "Sorry")]), sorry])
  var right = outline("Android", [sorry, screen("Home", [])])
  right.set_skippable(1, true)
  expect Comparison(Twins { left, right: repair_first(Twins { left, right }, :left) })
    .is_equivalent()
}

test "a screen that nothing led to before the change isn't removed by it" {
  var twins = example_twins()
  draft = twins.left.add_screen("Draft")
  expect repair_first(twins, :right).screens.has(draft)
}

test "a repair keeps notices with ways back, and it's never a way back that leads somewhere new" {
  amount = screen("Amount", [("Back", "Home")])
  var twins = apps(
    [
      screen("Home", [("Pay", "Tips")]),
      notice("Tips", "Got it", "Fees"),
      notice("Fees", "OK", "Code"),
      screen("Code", [("Verify", "Amount")], kind: :identity),
      amount,
    ],
    [
      screen("Home", [("Pay", "Tips")]),
      screen("Tips", [("Back", "Home"), ("Got it", "Fees")]),
      screen("Fees", [("Back", "Tips"), ("OK", "Amount")]),
      amount,
    ],
  )

  for title in ["Tips", "Fees"] { choose_way_back(edit twins.right, title, "Back") }
  android = repair_first(twins, :left)
  expect links(android, "Home") == ["Pay: Tips"]
  expect links(android, "Tips") == ["Back: Home", "Got it: Fees"]
  expect links(android, "Fees") == ["Back: Tips", "OK: Code"]
    and android.screens[2].way_back == "Back"
}

test "a screen that only a way back leads to isn't removed, and can be put back to use" {
  amount = screen("Amount", [("Send", "Home")])
  var twins = apps(
    [screen("Home", [("Pay", "Amount"), ("Repeat", "Amount")]), amount],
    [
      screen("Home", [("Pay", "Purpose"), ("Repeat", "Tips")]),
      screen("Purpose", [("Next", "Tips")]),
      screen("Tips", [("OK", "Amount"), ("Back", "Purpose")]),
      amount,
    ],
  )

  choose_way_back(edit twins.right, "Tips", "Back")
  shorter = repair_first(twins, :left)
  expect links(shorter, "Home") == ["Pay: Amount", "Repeat: Tips"]
  expect links(shorter, "Tips") == ["OK: Amount", "Back: Purpose"]

  twins.right.retitle(1, "What's it for?")
  longer = repair_first(Twins { left: twins.right, right: shorter }, :left)
  expect links(longer, "Home") == ["Pay: Purpose", "Repeat: Tips"] and longer.screens.size == 4
}
