import ./example { example_twins }
import ./outline { notice, outline, screen }
import ./random_apps { Sample }

test "the example's lone names leave out those that dismiss a notice" {
  expect without_partner(example_twins(), :left) == ["Resend code"]
  expect without_partner(example_twins(), :right)
    == ["Close", "Copy PIN", "Send again", "Share receipt"]
}

test "names are suggested only where they may be the same action" {
  expect suggestions(Comparison(example_twins())).map(it => it.tap)
    == [Tap { left: "Resend code", right: "Send again" }]
}

test "names are matched by their words and destinations, and not by their order" {
  left = outline("iPhone", [
    screen("Home", [("Log Out", "Home"), ("Cards", "Your cards"), ("Pay", "Home")]),
    screen("Your cards", []),
  ])

  right = outline("Android", [
    screen("Main", [("Send", "Main"), ("Wallet", "Cards"), ("Log out", "Main")]),
    screen("Cards", []),
  ])

  expect suggestions(Comparison(Twins { left, right })).map(it => "{it.tap.left} = {it.tap.right}")
    == ["Log Out = Log out", "Cards = Wallet", "Pay = Send"]
}

test "a marked screen that isn't skipped has an action that can be paired" {
  home = screen("Home", [("Pay", "Wait")])
  twins = Twins {
    left: outline("iPhone", [home, notice("Wait", "Retry", "Wait")]),
    right: outline("Android", [home, notice("Wait", "Try again", "Wait")]),
  }

  expect action_names(twins, :left) == ["Pay", "Retry"]
  expect suggestions(Comparison(twins)).map(it => it.tap)
    == [Tap { left: "Retry", right: "Try again" }]
}

test "every action that the comparison meets can be paired" (sample: Sample, side: Side) {
  twins = sample.twins()
  names = action_names(twins, side)
  for pair, _ in Comparison(copy twins).walk.visits {
    expect twins.screen(side, pair).actions.all((name, _) => names.has(name))
  }
}
