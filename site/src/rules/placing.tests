import ./cases { apps }
import ./changes { Change, change_for }
import ./comparison { Comparison }
import ./example { example_twins }
import ./flow { Name }
import ./outline { Entry, notice, screen }
import ./twins { Side, Twins }

fn first_change(twins: Twins, team: Side) -> Change {
  comparison = Comparison(copy twins)
  change_for(comparison, Map(), comparison.findings[0], team)
}

fn paying(next: Name) -> List<Entry> {
  [
    screen("Home", [("Pay", "Amount")]),
    screen("Amount", [("Next", next), ("Back", "Home")]),
    Entry { ..notice("Sent", "Done", "Home"), kind: :success },
  ]
}

fn review(actions: List<(Name, Name)>) -> Entry { screen("Review", actions, kind: :confirmation) }

// Only iPhone asks to confirm, and both apps skip their success message.
fn unconfirmed(actions: List<(Name, Name)> = [("Send", "Sent"), ("Edit", "Amount")]) -> Twins {
  apps(paying("Review") + [review(actions)], paying("Sent"))
}

test "a missing confirmation goes in front of a skipped success message" {
  change = first_change(unconfirmed(), :right)
  expect not change.drops_safeguard
    and change.edits == [
      "Add a confirmation, “Review”, where “Send” leads to “Sent” and “Edit” leads to “Amount”.",
      "On “Amount”, make “Next” lead to “Review” instead of “Sent”.",
    ]
}

test "removing the confirmation keeps the message, since the correct app skips one too" {
  change = first_change(unconfirmed(), :left)
  expect change.drops_safeguard
    and change.edits == [
      "On “Amount”, make “Next” lead to “Sent” instead of “Review”.",
      "Remove “Review”, which is no longer reached.",
    ]
}

test "a missing passcode goes in front of a skipped PIN, and its Cancel doesn't show that" {
  var twins = example_twins()
  twins.right.remove_action(11, "Copy PIN")
  for side in Side.all { twins.flow(side).set_skippable(11, true) }
  expect first_change(twins, :right).edits == [
    "Add an identity check, “Passcode”, where “Verify” leads to “Card PIN” and “Cancel” leads to “Wallet”.",
    "On “Wallet”, make “Show PIN” lead to “Passcode” instead of “Card PIN”.",
  ]
}
