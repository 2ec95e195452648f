import ./flow { Flow }
import ./outline { notice, outline, screen }
import ./random_apps { Sample }

fn paying(name: Str, middle: outline.Entry) -> Flow {
  outline(name, [
    screen("Home", [("Pay", middle.title), ("Pay again", middle.title)]),
    middle,
    screen("Sent", [("Done", "Home")], kind: :success),
  ])
}

fn routes(comparison: Comparison) -> List<Text> {
  comparison.findings.map(finding => finding.route.map(it => it.on(:left) else "").join(", "))
}

test "different notices make no difference" {
  left = paying("iPhone", notice("Tip", "OK", "Sent"))
  right = paying("Android", notice("Offer", "No thanks", "Sent"))
  expect Comparison(Twins { left, right }).is_equivalent()
}

test "each tap that gets round a confirmation is reported" {
  left = paying("iPhone", screen("Sure?", [("OK", "Sent")], kind: :confirmation))
  right = paying("Android", notice("Sure?", "OK", "Sent"))
  comparison = Comparison(Twins { left, right })
  expect routes(comparison) == ["Pay", "Pay again"]
  expect comparison.findings[0].difference.gap is :parting(_, :confirmation, :success)
}

test "the walk goes on past an action that only one app has" {
  left = paying("iPhone", screen("Amount", [("Send", "Sent"), ("Help", "Home")]))
  var right = paying("Android", screen("Amount", [("Send", "Sent")]))
  right.link(2, "Share", 2)
  comparison = Comparison(Twins { left, right })
  expect routes(comparison) == ["Pay", "Pay, Send"]
  expect comparison.findings[0].difference.gap == :extra(:left, "Help")
  expect comparison.findings[1].difference.gap == :extra(:right, "Share")
}

test "apps that open differently differ after no taps" {
  left = outline("iPhone", [screen("Passcode", [], kind: :identity)])
  right = outline("Android", [screen("Home", [])])
  expect routes(Comparison(Twins { left, right })) == [""]
}

// The model follows the brief, and calls none of the rules.
fn model_stop(app: Flow, first: Int) -> Int {
  var passed = Set<Int>(), id = first
  while app.screens[id].is_skippable and app.screens[id].actions.size == 1 {
    if not passed.add(id) { return first }
    id = app.screens[id].actions.values()[0]
  }

  id
}

// Tries every series of one tap, then of two, and so on. Five screens make only 25 pairs.
fn model_fewest_taps(twins: Twins) -> Int? {
  (left_app, right_app) = (twins.left, twins.right)
  var here =
    Set.of([(model_stop(left_app, left_app.start), model_stop(right_app, right_app.start))])
  for taps in 0..=25 {
    var next = Set<(Int, Int)>()
    for (left_id, right_id) in here {
      (left, right) = (left_app.screens[left_id], right_app.screens[right_id])
      var used_left = Set<Text>(), used_right = Set<Text>()
      for a, left_to in left.actions {
        for b, right_to in right.actions {
          if a != b and not twins.pairings.has(Tap { left: a, right: b }) { continue }
          used_left.add(a)
          used_right.add(b)
          next.add((model_stop(left_app, left_to), model_stop(right_app, right_to)))
        }
      }

      is_all_used = used_left.size == left.actions.size and used_right.size == right.actions.size
      if left.kind != right.kind or not is_all_used { return taps }
    }

    here = next
  }

  none
}

test "the first finding is as short as a plain model's, and none is listed twice" (sample: Sample) {
  comparison = Comparison(sample.twins())
  expect comparison.findings.first()?.route.size == model_fewest_taps(sample.twins())
  expect Set.of(comparison.findings.map(it => it.difference)).size == comparison.findings.size
}
