import ./comparison { Comparison }
import ./example { example_twins }
import ./random_apps { Sample }

test "a phone waits while the other passes over a notice" {
  twins = example_twins()
  all = frames(twins, Comparison(twins).findings[4].route) else panic("a finding replays")
  titles = all.map(frame => {
    "{frame.taps} {twins.screen(:left, frame.pair()).title} | {twins.screen(:right, frame.pair()).title}"
  })

  expect titles == [
    "0 Face check | Fingerprint",
    "1 Home | What's new",
    "1 Home | Overview",
    "2 Payees | Recipients",
    "3 Scam tips | How much?",
    "3 Amount | How much?",
    "4 Review payment | Check and send",
    "5 Home | Recipients",
  ]
}

test "a route with a tap that isn't offered has no frames" {
  expect frames(example_twins(), [Tap { left: "Cards", right: "Wallet" }]) is none
}

test "the presses, made on one app alone, end on the reported screen" (sample: Sample, side: Side) {
  twins = sample.twins()
  flow = twins.flow(side)
  for finding in Comparison(twins).findings {
    var id = flow.start
    for name in presses(frames(twins, finding.route) else panic("a finding replays"), side) {
      id = flow.screens[id].actions[name]
    }

    expect id == finding.difference.pair.on(side)
  }
}
