import ./cases
import ./comparison { Comparison }
import ./example { example_twins }
import ./random_apps { Sample }
import ./twins { Tap }

test "a phone waits while the other passes over a notice" {
  twins = example_twins()
  all = frames(twins, Comparison(twins).findings[4].route) else panic("a finding replays")
  titles = all.map(frame => {
    "{frame.taps} {twins.screen(:left, frame.pair()).title} | {twins.screen(:right, frame.pair()).title}"
  })

  expect titles == [
    "0 Face check | Fingerprint",
    "1 Home | What's new",
    "1 Home | Overview",
    "2 Payees | Recipients",
    "3 Scam tips | How much?",
    "3 Amount | How much?",
    "4 Review payment | Check and send",
    "5 Home | Recipients",
  ]
}

test "where the apps have parted ways, each phone can make its own taps or wait" {
  var twins = cases.sign_in()
  tip = twins.left.add_screen("Tip")
  twins.left.link(tip, "OK", 1)
  twins.left.set_skippable(tip, true)
  twins.left.link(0, "Look", tip)
  route: List<Move> = [:apart("Look", "Sign in"), :apart(none, "Enter PIN")]
  all = frames(twins, route) else panic("the route replays")
  expect all.map(it => (it.taps, it.left.screen, it.right.screen))
    == [(0, 0, 0), (1, tip, 1), (1, 1, 1), (2, 1, 2)]
  expect presses(all, :left) == ["Look", "OK"] and presses(all, :right) == ["Sign in", "Enter PIN"]
}

test "phones that are in step can't move apart" {
  expect frames(example_twins(), [Move.apart("Unlock", none)]) is none
}

test "a route with a tap that isn't offered has no frames" {
  expect frames(example_twins(), [Move.both(Tap { left: "Cards", right: "Wallet" })]) is none
}

test "a route's presses, made on one app alone, end on the reported screen" (
  sample: Sample,
  side: Side,
) {
  twins = sample.twins()
  flow = twins.flow(side)
  for finding in Comparison(twins).findings {
    var id = flow.start
    for name in presses(frames(twins, finding.route) else panic("a finding replays"), side) {
      id = flow.screens[id].actions[name]
    }

    expect id == finding.difference.pair.on(side)
  }
}

test "a notice isn't dismissed by its way back, even one that leads to the same screen" {
  var twins = cases.tips_with_back(is_back_first: each(false, true))
  cases.choose_way_back(edit twins.left, "Tips", "Back")
  twins.left.link(1, "Got it", each(0, 2))
  all = frames(twins, [Move.both(Tap { left: "Pay", right: "Pay" })]) else panic("it replays")
  expect presses(all, :left) == ["Pay", "Got it"] and all.map(it => it.taps) == [0, 1, 1]
}
