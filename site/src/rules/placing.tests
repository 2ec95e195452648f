import random
import ./cases { apps, change_at, following, id_of, links, marked, with_all_shipped }
import ./example { example_twins }
import ./flow { Flow, Kind, Name }
import ./outline { Entry, notice, outline, screen }
import ./twins { Side, Twins }

fn amount_then(next: Name) -> List<Entry> {
  [
    screen("Home", [("Pay", "Amount")]),
    screen("Amount", [("Next", next), ("Back", "Home")]),
    marked("Sent", :success),
  ]
}

fn review(actions: List<(Name, Name)>) -> Entry { screen("Review", actions, kind: :confirmation) }

// Only iPhone asks to confirm, and both apps skip their success message.
fn unconfirmed(actions: List<(Name, Name)> = [("Send", "Sent"), ("Edit", "Amount")]) -> Twins {
  apps(amount_then("Review") + [review(actions)], amount_then("Sent"))
}

test "a missing confirmation goes in front of a skipped success message" {
  change = change_at(unconfirmed(), :right)
  expect not change.drops_safeguard
    and change.edits == [
      "Add a confirmation, “Review”, where “Send” leads to “Sent” and “Edit” leads to “Amount”.",
      "On “Amount”, make “Next” lead to “Review” instead of “Sent”.",
    ]
}

test "removing a confirmation keeps the skipped success message, if the correct app skips one too" {
  change = change_at(unconfirmed(), :left)
  expect change.drops_safeguard
    and change.edits == [
      "On “Amount”, make “Next” lead to “Sent” instead of “Review”.",
      "Remove “Review”, which is no longer reached.",
    ]
}

test "a missing passcode goes in front of a skipped PIN, and its Cancel doesn't show that" {
  var twins = example_twins()
  twins.right.remove_action(11, "Copy PIN")
  for side in Side.all { twins.flow(side).set_skippable(11, true) }
  expect change_at(twins, :right).edits == [
    "Add an identity check, “Passcode”, where “Verify” leads to “Card PIN” and “Cancel” leads to “Wallet”.",
    "On “Wallet”, make “Show PIN” lead to “Passcode” instead of “Card PIN”.",
  ]
}

test "a notice stays in front of a new safeguard if the correct app has its title there, in any capitals" {
  (title, after_sending, link) = each(
    ("TIPS", "Sent", "On “Tips”, make “OK” lead to “Review” instead of “Sent”."),
    ("Advice", "Tips", "On “Home”, make “Pay” lead to “Review” instead of “Tips”."),
  )

  twins = apps(
    [screen("Home", [("Pay", title)]), notice(title, "OK", "Review")] + cases.ending(),
    [screen("Home", [("Pay", "Tips")]), notice("Tips", "OK", "Sent")] + cases.ending()[1..],
  )

  expect change_at(twins, :right).edits
    == ["Add a confirmation, “Review”, where “Send” leads to “{after_sending}”.", link]
}

test "a skipped message goes behind the button that shows it in the correct app, whichever comes first" {
  actions: List<(Name, Name)> = [("Send", "Sent"), ("Cancel", "Home")]
  var twins = unconfirmed(actions: each(actions, actions.reversed()))
  twins.right.retitle(2, each("Sent", "On its way"))
  android = with_all_shipped(following(twins, :left)).twins.right
  expect links(android, "Review").sorted() == ["Cancel: Home", "Send: {android.screens[2].title}"]
}

test "a missing confirmation isn't worked out if nothing tells Send from Cancel" {
  expect change_at(unconfirmed(actions: [("Cancel", "Home"), ("Send", "Home")]), :right).status
    == :unknown
}

test "a missing confirmation isn't worked out if only Cancel stops where the skipped message does" {
  var twins = unconfirmed(actions: [("Send", "Sent"), ("Cancel", "Home")])
  twins.left.set_skippable(2, false)
  twins.left.link(2, "Done", 1)
  twins.left.retitle(2, each("Sent", "Receipt"))
  twins.left.set_kind(2, each(Kind.success, Kind.ordinary))
  expect change_at(twins, :right).status == :unknown
}

test "a missing safeguard isn't worked out if the screen after a skipped one is only guessed to be it" {
  check = screen("Check", [("OK", "Home")])
  var twins = apps(
    [screen("Home", [("Show PIN", "Check")]), Entry { ..check, kind: :identity }],
    [screen("Home", [("Show PIN", "Tip")]), notice("Tip", "Got it", "Check"), check],
  )

  expect change_at(twins, :right).edits == ["Make “Check” an identity check."]
  match each(0, 1, 2) {
    0 => twins.right.retitle(2, "Options")
    1 => twins.right.set_kind(1, :success)
    else => _ = twins.left.add_screen("Tip")
  }

  expect change_at(twins, :right).status == :unknown
}

test "removing a confirmation that a skipped message goes back to isn't worked out, but still warns" {
  var twins = unconfirmed()
  twins.left.link(2, "Back", 3)
  twins.left.set_way_back(2, "Back")
  change = change_at(twins, :left)
  expect change.status == :unknown and change.drops_safeguard
}

test "two taps that share a skipped message both go through the confirmation, or both lose it" {
  var twins = unconfirmed()
  twins.left.link(0, "Repeat", 3)
  twins.right.link(0, "Repeat", 2)
  for (correct, first) in [(Side.left, "Review"), (Side.right, "Sent")] {
    app = with_all_shipped(following(twins, correct)).twins.flow(correct.other())
    expect links(app, "Home")[1] == "Repeat: {first}" and links(app, "Amount")[0] == "Next: {first}"
    expect links(app, "Sent") == ["Done: Home"]
  }
}

test "a check on opening goes in front of a skipped balance, which stays if it's removed" {
  rest = [notice("Balance", "OK", "Home"), screen("Home", [("Refresh", "Home")])]
  twins = apps([screen("Face ID", [("Look", "Balance")], kind: :identity)] + rest, rest)
  expect change_at(twins, :right).edits
    == ["Add an identity check, “Face ID”, where “Look” leads to “Balance”.", "Open on “Face ID”."]

  expect change_at(twins, :left).edits
    == ["Open on “Balance”.", "Remove “Face ID”, which is no longer reached."]
}

test "a wrong link to a confirmation isn't mended by showing its success message" {
  var twins = unconfirmed()
  twins.left.link(1, "Back", 3)
  twins.right = outline(
    "Android",
    amount_then("Review")
      + [review([("Send", "Sent"), ("Edit", "Amount")]), notice("Not sent", "Done", "Home")],
  )
  twins.right.link(1, "Back", 4)
  expect change_at(twins, :left).edits
    == ["On “Amount”, make “Back” lead to “Home” instead of “Review”."]
}

// One way of paying. "Go" always leads on, and on a step "Stop" gives up.
data Payment { front: List<Entry>, steps: List<Entry>, behind: List<Entry>, end: Name }

fn Payment.screens(self) -> List<Entry> {
  var chain = @front + @steps + @behind
  titles = chain.map(it => it.title) + [@end]
  for i in 0..chain.size {
    for edit link in chain[i].actions {
      if link.0 == "Go" { link.1 = titles[i + 1] }
    }
  }

  [
    screen("Home", [("Pay", "Amount")]),
    screen("Amount", [("Go", titles[0]), ("Back", "Home")]),
    screen("Status", [("Close", "Home")]),
    notice("Stopped", "OK", "Home"),
  ] + chain
}

fn any_of<T: Copy>(edit rng: random.Rng, choices: [T]) -> T { choices[rng.below(choices.size)] }

// Returns an app whose payment has a safeguard, and one whose payment has no steps at all. Each may
// lack one of the skipped screens, and the second may give those its own titles.
fn any_payments(seed: Int) -> (Payment, Payment) {
  var rng = random.new(seed)
  kinds: List<List<Kind>> = [
    [:confirmation],
    [:identity],
    [:ordinary, :confirmation],
    [:identity, :confirmation],
  ]
  steps = any_of(edit rng, kinds).map(kind => {
    stop = any_of(edit rng, [Name("Amount"), "Home", "Stopped"])
    actions: List<(Name, Name)> = [("Go", "Home"), ("Stop", stop)]
    screen(kind.label, if rng.below(2) == 0 { actions } else { actions.reversed() }, kind: kind)
  })

  front = [notice("Tips", "Go", "Home")][..rng.below(2)]
  sent = Entry { ..notice("Sent", "Go", "Home"), kind: any_of(edit rng, [Kind.ordinary, :success]) }
  behind = [sent, notice("Offer", "Go", "Home")][..rng.below(3)]
  end = any_of(edit rng, [Name("Home"), "Status"])
  suffix = any_of(edit rng, ["", "", " page"])
  long = Payment {
    front: front.filter(_ => rng.below(5) > 0),
    steps,
    behind: behind.filter(_ => rng.below(5) > 0),
    end,
  }

  own = (front + behind).filter(_ => rng.below(5) > 0)
  (
    long,
    Payment {
      front: own.map(it => Entry { ..it, title: "{it.title}{suffix}" }),
      steps: [],
      behind: [],
      end,
    },
  )
}

// Returns the titles that a customer sees from pressing this action, as they go on by "Go".
fn seen(flow: Flow, title: Str, action: Text) -> List<Name> {
  var id = flow.screens[id_of(flow, title)].actions[action]
  var titles = List<Name>()
  loop {
    titles.push(flow.screens[id].title)
    if flow.screens[id].title == "Amount" { return titles }
    id = flow.screens[id].actions.get("Go") else return titles
  }
}

test "in 2,000 payments, an added safeguard guards each skipped screen that it should" {
  var worked_out = 0
  for seed in 0..2000 {
    (correct, own) = any_payments(seed)
    twins = apps(correct.screens(), own.screens())
    change = change_at(twins, :right)
    expect not change.drops_safeguard
    if change.status == :unknown { continue }
    android = with_all_shipped(following(twins, :left)).twins.right
    skipped = own.front.map(it => it.title)
    in_front = skipped.filter(title => correct.front.any(it => it.title == title))
    expect seen(android, "Amount", "Go")
      == in_front + correct.steps.map(it => it.title) + skipped[in_front.size..] + [own.end]
    for step in correct.steps {
      expect not seen(android, step.title, "Stop").any(it => skipped.has(it))
    }

    if not skipped.is_empty() { worked_out += 1 }
  }

  expect worked_out > 1300
}

test "in 2,000 payments, a removed safeguard leaves the skipped screens behind it, if the correct app has any" {
  var worked_out = 0
  for seed in 0..2000 {
    (own, correct) = any_payments(seed)
    twins = apps(own.screens(), correct.screens())
    change = change_at(twins, :left)
    expect change.drops_safeguard
    if change.status == :unknown { continue }
    iphone = with_all_shipped(following(twins, :right)).twins.left
    kept = if correct.front.is_empty() { [] } else { own.behind }
    expect seen(iphone, "Amount", "Go") == (own.front + kept).map(it => it.title) + [own.end]
    if not kept.is_empty() { worked_out += 1 }
  }

  expect worked_out > 1000
}
