// Home leads to a tip, then to an offer, and then to Amount. The two in the middle are skippable.
fn with_two_notices() -> Flow {
  var flow = Flow("iPhone", "Home")
  for title in ["Tip", "Offer", "Amount"] {
    id = flow.add_screen(title)
    flow.link(id - 1, "Next", id)
  }

  flow.set_skippable(1, true)
  flow.set_skippable(2, true)
  flow
}

test "skippable screens in a row are all passed over" {
  expect arrive(with_two_notices(), 1) == Arrival { skipped: [1, 2], screen: 3 }
  expect arrive(with_two_notices(), 0) == Arrival { skipped: [], screen: 0 }
}

test "the skipping stops at a confirmation" {
  var flow = with_two_notices()
  flow.set_kind(2, :confirmation)
  expect arrive(flow, 1) == Arrival { skipped: [1], screen: 2 }
}

test "a screen with a choice, or with no way out, isn't passed over" {
  var flow = with_two_notices()
  flow.link(1, "Back", 0)
  expect arrive(flow, 1) == Arrival { skipped: [], screen: 1 }
  flow.remove_action(2, "Next")
  expect arrive(flow, 2) == Arrival { skipped: [], screen: 2 }
}

test "nothing is passed over in a ring of skippable screens" {
  var flow = with_two_notices()
  flow.link(2, "Next", 1)
  expect arrive(flow, 1) == Arrival { skipped: [], screen: 1 }
}

test "every screen but the last can be passed over" {
  var flow = with_two_notices()
  flow.set_skippable(0, true)
  expect arrive(flow, 0) == Arrival { skipped: [0, 1, 2], screen: 3 }
}

test "a screen with a way back is passed over by its other action, whichever comes first" {
  var flow = with_two_notices()
  flow.link(2, "Back", 0)
  expect arrive(flow, 1) == Arrival { skipped: [1], screen: 2 }
  flow.set_way_back(2, "Back")
  expect arrive(flow, 1) == Arrival { skipped: [1, 2], screen: 3 }
  flow.set_way_back(2, "Next")
  expect arrive(flow, 1) == Arrival { skipped: [1], screen: 2 }
  flow.link(2, "Next", 1)
  expect arrive(flow, 1) == Arrival { skipped: [1, 2], screen: 0 }
}

test "a way back makes no ring, but the other action can" {
  var flow = with_two_notices()
  flow.link(2, "Back", 1)
  flow.set_way_back(2, "Back")
  expect arrive(flow, 1) == Arrival { skipped: [1, 2], screen: 3 }
  flow.link(2, "Next", 0)
  flow.set_way_back(2, "Next")
  expect arrive(flow, 1) == Arrival { skipped: [], screen: 1 }
}

test "a link elsewhere can stop a notice being skipped, and it keeps its way back" {
  var flow = with_two_notices()
  flow.link(2, "Back", 1)
  flow.set_way_back(2, "Back")
  flow.link(0, "Offer", 2)
  expect arrive(flow, 1) == Arrival { skipped: [1], screen: 2 }
  flow.remove_action(0, "Offer")
  expect arrive(flow, 1) == Arrival { skipped: [1, 2], screen: 3 }
}
