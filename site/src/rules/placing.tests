import random
import ./cases { apps, following, with_all_shipped }
import ./changes { Change, change_for }
import ./comparison { Comparison }
import ./example { example_twins }
import ./flow { Flow, Kind, Name }
import ./outline { Entry, notice, screen }
import ./twins { Side, Twins }

fn first_change(twins: Twins, team: Side) -> Change {
  comparison = Comparison(copy twins)
  change_for(comparison, Map(), comparison.findings[0], team)
}

fn paying(next: Name) -> List<Entry> {
  [
    screen("Home", [("Pay", "Amount")]),
    screen("Amount", [("Next", next), ("Back", "Home")]),
    Entry { ..notice("Sent", "Done", "Home"), kind: :success },
  ]
}

fn review(actions: List<(Name, Name)>) -> Entry { screen("Review", actions, kind: :confirmation) }

// Only iPhone asks to confirm, and both apps skip their success message.
fn unconfirmed(actions: List<(Name, Name)> = [("Send", "Sent"), ("Edit", "Amount")]) -> Twins {
  apps(paying("Review") + [review(actions)], paying("Sent"))
}

test "a missing confirmation goes in front of a skipped success message" {
  change = first_change(unconfirmed(), :right)
  expect not change.drops_safeguard
    and change.edits == [
      "Add a confirmation, “Review”, where “Send” leads to “Sent” and “Edit” leads to “Amount”.",
      "On “Amount”, make “Next” lead to “Review” instead of “Sent”.",
    ]
}

test "removing the confirmation keeps the message, since the correct app skips one too" {
  change = first_change(unconfirmed(), :left)
  expect change.drops_safeguard
    and change.edits == [
      "On “Amount”, make “Next” lead to “Sent” instead of “Review”.",
      "Remove “Review”, which is no longer reached.",
    ]
}

test "a missing passcode goes in front of a skipped PIN, and its Cancel doesn't show that" {
  var twins = example_twins()
  twins.right.remove_action(11, "Copy PIN")
  for side in Side.all { twins.flow(side).set_skippable(11, true) }
  expect first_change(twins, :right).edits == [
    "Add an identity check, “Passcode”, where “Verify” leads to “Card PIN” and “Cancel” leads to “Wallet”.",
    "On “Wallet”, make “Show PIN” lead to “Passcode” instead of “Card PIN”.",
  ]
}

// One way of paying. "Go" always leads on, and on a step "Stop" gives up.
data Payment { front: List<Entry>, steps: List<Entry>, behind: List<Entry>, end: Name }

fn Payment.screens(self) -> List<Entry> {
  var chain = @front + @steps + @behind
  titles = chain.map(it => it.title) + [@end]
  for i in 0..chain.size {
    for edit link in chain[i].actions {
      if link.0 == "Go" { link.1 = titles[i + 1] }
    }
  }

  [
    screen("Home", [("Pay", "Amount")]),
    screen("Amount", [("Go", titles[0]), ("Back", "Home")]),
    screen("Status", [("Close", "Home")]),
    notice("Stopped", "OK", "Home"),
  ] + chain
}

fn any_of<T: Copy>(edit rng: random.Rng, choices: [T]) -> T { choices[rng.below(choices.size)] }

// Returns an app whose payment has a safeguard, and one whose payment has no steps at all. Each may
// lack one of the skipped screens, and the second may give those its own titles.
fn any_payments(seed: Int) -> (Payment, Payment) {
  var rng = random.new(seed)
  kinds: List<List<Kind>> = [
    [:confirmation],
    [:identity],
    [:ordinary, :confirmation],
    [:identity, :confirmation],
  ]
  steps = any_of(edit rng, kinds).map(kind => {
    stop = any_of(edit rng, [Name("Amount"), "Home", "Stopped"])
    actions: List<(Name, Name)> = [("Go", "Home"), ("Stop", stop)]
    screen(kind.label, if rng.below(2) == 0 { actions } else { actions.reversed() }, kind: kind)
  })

  front = [notice("Tips", "Go", "Home")][..rng.below(2)]
  sent = Entry { ..notice("Sent", "Go", "Home"), kind: any_of(edit rng, [Kind.ordinary, :success]) }
  behind = [sent, notice("Offer", "Go", "Home")][..rng.below(3)]
  end = any_of(edit rng, [Name("Home"), "Status"])
  suffix = any_of(edit rng, ["", "", " page"])
  long = Payment {
    front: front.filter(_ => rng.below(5) > 0),
    steps,
    behind: behind.filter(_ => rng.below(5) > 0),
    end,
  }

  own = (front + behind).filter(_ => rng.below(5) > 0)
  (
    long,
    Payment {
      front: own.map(it => Entry { ..it, title: "{it.title}{suffix}" }),
      steps: [],
      behind: [],
      end,
    },
  )
}

// Returns the titles that a customer sees from pressing this action, as they go on by "Go".
fn seen(flow: Flow, title: Str, action: Text) -> List<Name> {
  var id = flow.screens[flow.find(title) else panic("it's listed")].actions[action]
  var titles = List<Name>()
  loop {
    titles.push(flow.screens[id].title)
    if flow.screens[id].title == "Amount" { return titles }
    id = flow.screens[id].actions.get("Go") else return titles
  }
}

test "in 2,000 payments, an added safeguard guards each skipped screen that it should" {
  var worked_out = 0
  for seed in 0..2000 {
    (correct, own) = any_payments(seed)
    twins = apps(correct.screens(), own.screens())
    if first_change(twins, :right).status == :unknown { continue }
    android = with_all_shipped(following(twins, :left)).twins.right
    skipped = own.front.map(it => it.title)
    in_front = skipped.filter(title => correct.front.any(it => it.title == title))
    expect seen(android, "Amount", "Go")
      == in_front + correct.steps.map(it => it.title) + skipped[in_front.size..] + [own.end]
    for step in correct.steps {
      expect not seen(android, step.title, "Stop").any(it => skipped.has(it))
    }

    if not skipped.is_empty() { worked_out += 1 }
  }

  expect worked_out > 900
}

test "and a removed one leaves the skipped screens behind it, if the correct app has any" {
  var worked_out = 0
  for seed in 0..2000 {
    (own, correct) = any_payments(seed)
    twins = apps(own.screens(), correct.screens())
    change = first_change(twins, :left)
    expect change.drops_safeguard
    if change.status == :unknown { continue }
    iphone = with_all_shipped(following(twins, :right)).twins.left
    kept = if correct.front.is_empty() { [] } else { own.behind }
    expect seen(iphone, "Amount", "Go") == (own.front + kept).map(it => it.title) + [own.end]
    if not kept.is_empty() { worked_out += 1 }
  }

  expect worked_out > 700
}
