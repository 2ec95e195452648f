import ./outline { outline, screen }
import ./random_apps { Sample, tangle }
import ./twins { Twins }

test "a pair sits midway along the leaves that hang from it" {
  app = outline("App", [
    screen("Home", [("Pay", "Pay"), ("Help", "Help")]),
    screen("Pay", [("Friend", "Friend"), ("Bill", "Bill")]),
    screen("Help", [("Back", "Home")]),
    screen("Friend", []),
    screen("Bill", []),
  ])

  spots = lay_out(Walk(Twins { left: app, right: app }), 10)
  expect spots.map((_, spot) => (spot.column, spot.row)) == [(0, 2), (1, 1), (1, 4), (2, 0), (2, 2)]
}

test "no two pairs overlap, whatever the limit" (sample: Sample, limit: u8) {
  expect_no_overlap(Walk(sample.twins()), limit)
}

test "no two pairs overlap beyond a bridge" {
  for seed in 0..500 {
    expect_no_overlap(Walk(tangle(seed).project().twins), u8(1 + seed % 12))
  }
}

fn expect_no_overlap(walk: Walk, limit: u8) {
  spots = lay_out(walk, limit).values()
  expect spots.size == min(Int(limit), walk.visits.size)
  for i, spot in spots {
    expect spots[..i].all(other => other.column != spot.column or (other.row - spot.row).abs() >= 2)
  }
}
