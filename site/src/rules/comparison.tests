import ./bridges { Bridge }
import ./cases { routes }
import ./flow { Flow }
import ./outline { notice, outline, screen }
import ./playback
import ./random_apps { Bridged, Sample, tangle, with_ways_back }

fn with_two_taps_to(name: Str, middle: outline.Entry) -> Flow {
  outline(name, [
    screen("Home", [("Pay", middle.title), ("Pay again", middle.title)]),
    middle,
    screen("Sent", [("Done", "Home")], kind: :success),
  ])
}

test "different notices make no difference" {
  left = with_two_taps_to("iPhone", notice("Tip", "OK", "Sent"))
  right = with_two_taps_to("Android", notice("Offer", "No thanks", "Sent"))
  expect Comparison(Twins { left, right }).is_equivalent()
}

test "each tap that gets round a confirmation is reported" {
  left = with_two_taps_to("iPhone", screen("Sure?", [("OK", "Sent")], kind: :confirmation))
  right = with_two_taps_to("Android", notice("Sure?", "OK", "Sent"))
  comparison = Comparison(Twins { left, right })
  expect routes(comparison.walk.twins, :left) == ["Pay", "Pay again"]
  expect comparison.findings[0].difference.gap is :parting(_, :confirmation, :success)
}

test "the walk goes on past an action that only one app has" {
  left = with_two_taps_to("iPhone", screen("Amount", [("Send", "Sent"), ("Help", "Home")]))
  var right = with_two_taps_to("Android", screen("Amount", [("Send", "Sent")]))
  right.link(2, "Share", 2)
  comparison = Comparison(Twins { left, right })
  expect routes(comparison.walk.twins, :left) == ["Pay", "Pay, Send"]
  expect comparison.findings[0].difference.gap == :extra(:left, "Help")
  expect comparison.findings[1].difference.gap == :extra(:right, "Share")
}

test "apps that open differently differ after no taps" {
  left = outline("iPhone", [screen("Passcode", [], kind: :identity)])
  right = outline("Android", [screen("Home", [])])
  expect routes(Twins { left, right }, :left) == [""]
}

// Tries every route from `here` that repeats no screen.
fn model_can_avoid(app: Flow, avoided: Int, end: Int, earlier: [Int], here: Int) -> Bool {
  if here == end { return true }
  if here == avoided or earlier.has(here) { return false }
  app.screens[here].actions.any((_, to) => model_can_avoid(app, avoided, end, earlier + [here], to))
}

// The model follows the brief, and calls none of the rules.
fn model_stop(app: Flow, first: Int) -> Int {
  var passed = Set<Int>(), id = first
  while app.screens[id].is_skippable {
    screen = app.screens[id]
    [onward] = screen.actions.filter((name, _) => screen.way_back != name).values() else break
    if screen.way_back is some(name) {
      back = screen.actions[name]
      if back == id or model_can_avoid(app, back, id, [], app.start) { break }
    }

    if not passed.add(id) { return first }
    id = onward
  }

  id
}

// Tries every series of one tap, then of two, and so on. Five screens make only 25 pairs.
fn model_fewest_taps(twins: Twins) -> Int? {
  (left_app, right_app) = (twins.left, twins.right)
  var here =
    Set.of([(model_stop(left_app, left_app.start), model_stop(right_app, right_app.start))])
  for taps in 0..=25 {
    var next = Set<(Int, Int)>()
    for (left_id, right_id) in here {
      (left, right) = (left_app.screens[left_id], right_app.screens[right_id])
      var used_left = Set<Text>(), used_right = Set<Text>()
      for a, left_to in left.actions {
        for b, right_to in right.actions {
          if a != b and not twins.pairings.has(Tap { left: a, right: b }) { continue }
          used_left.add(a)
          used_right.add(b)
          next.add((model_stop(left_app, left_to), model_stop(right_app, right_to)))
        }
      }

      is_all_used = used_left.size == left.actions.size and used_right.size == right.actions.size
      if left.kind != right.kind or not is_all_used { return taps }
    }

    here = next
  }

  none
}

test "the first finding is as short as a plain model's, and none is listed twice" (sample: Sample) {
  comparison = Comparison(sample.twins())
  expect comparison.findings.first()?.route.size == model_fewest_taps(sample.twins())
  expect Set.of(comparison.findings.map(it => it.difference)).size == comparison.findings.size
}

// From here on, the model follows the ticket on bridges. It takes only "in step" from the rules.
fn model_end(twins: Twins, bridge: Bridge) -> Pair? {
  var ends = List<Int>()
  for (app, start, taps) in [
    (twins.left, bridge.from.pair.left, bridge.left),
    (twins.right, bridge.from.pair.right, bridge.right),
  ] {
    var id = start
    for tap in taps {
      id = model_stop(app, try app.screens[id].actions.get(tap.action))
      if id != tap.stop { return none }
    }

    ends.push(id)
  }

  end = Pair { left: ends[0], right: ends[1] }
  if twins.are_in_step(end) { end } else { none }
}

// Tries every route of one tap, then of two, and so on, and returns the fewest taps to each
// difference. No route needs more than a tap for each of 25 pairs, and each bridge once.
fn model_differences(twins: Twins) -> Map<Difference, Int> {
  var fewest = Map<Difference, Int>(), arrivals = Map<Int, Set<(Pair, Step?)>>()
  (left_app, right_app) = (twins.left, twins.right)
  opening = Pair {
    left: model_stop(left_app, left_app.start),
    right: model_stop(right_app, right_app.start),
  }

  arrivals.get_or_insert(0, Set()).add((opening, none))
  for taps in 0..=25 + twins.bridges.keys().sum(it => it.left.size + it.right.size) {
    for (pair, by) in copy arrivals.get_or_insert(taps, Set()) {
      (left, right) = (left_app.screens[pair.left], right_app.screens[pair.right])
      if not twins.are_in_step(pair) {
        difference = Difference { pair, gap: :parting(by, left.kind, right.kind) }
        _ = fewest.get_or_insert(difference, taps)
        for bridge in twins.bridges {
          if bridge.from != difference { continue }
          end = model_end(twins, bridge) else continue
          later = taps + max(bridge.left.size, bridge.right.size)
          arrivals.get_or_insert(later, Set()).add((end, none))
        }

        continue
      }

      var used = Set<(Side, Text)>()
      for a, left_to in left.actions {
        for b, right_to in right.actions {
          tap = Tap { left: a, right: b }
          if a != b and not twins.pairings.has(tap) { continue }
          used.extend([(Side.left, a), (Side.right, b)])
          next = Pair {
            left: model_stop(left_app, left_to),
            right: model_stop(right_app, right_to),
          }

          arrivals.get_or_insert(taps + 1, Set()).add((next, Step { from: pair, tap }))
        }
      }

      for (side, screen) in [(Side.left, left), (Side.right, right)] {
        for name, _ in screen.actions {
          if used.has((side, name)) { continue }
          _ = fewest.get_or_insert(Difference { pair, gap: :extra(side, name) }, taps)
        }
      }
    }
  }

  fewest
}

// Returns how many of the routes go over a bridge.
fn expect_the_model_to_agree(twins: Twins) -> Int {
  findings = Comparison(copy twins).findings
  expected = model_differences(twins)
  expect Map.of(findings, it => (it.difference, Int(it.route.size))) == expected
  expect findings.size == expected.size
  for finding in findings {
    frames = playback.frames(twins, finding.route) else panic("a finding replays")
    for side in Side.all {
      var id = twins.flow(side).start
      for name in playback.presses(frames, side) { id = twins.flow(side).screens[id].actions[name] }
      expect id == finding.difference.pair.on(side)
    }
  }

  findings.count(finding => finding.route.any(it => it is :apart(_, _)))
}

test "with bridges, the differences and their lengths are a plain model's" (bridged: Bridged) {
  _ = expect_the_model_to_agree(bridged.project().twins)
}

test "in 2,000 tangled apps with bridges, the differences and their lengths are a plain model's" {
  var over_bridges = 0
  for seed in 0..2000 {
    over_bridges += expect_the_model_to_agree(tangle(seed).project().twins)
  }

  expect over_bridges > 500
}

test "with ways back, the differences are a plain model's, and no replay dismisses a screen by one" {
  var dismissed = 0
  for seed in 0..2000 {
    twins = with_ways_back(tangle(seed).project().twins, seed)
    _ = expect_the_model_to_agree(twins)
    for finding in Comparison(copy twins).findings {
      for frame in playback.frames(twins, finding.route) else panic("a finding replays") {
        for side in Side.all {
          back = twins.screen(side, frame.pair()).way_back else continue
          if not frame.on(side).is_skipped { continue }
          expect frame.on(side).pressed != back
          dismissed += 1
        }
      }
    }
  }

  expect dismissed > 500
}
