import ./example { example_twins }
import ./outline { notice, outline, screen }

expect screen_cautions(example_twins().left).is_empty()
  and screen_cautions(example_twins().right).is_empty()

test "each doubtful screen gets its caution" {
  var flow = outline("App", [
    screen("Home", [("Pay", "Are you sure?"), ("Tour", "Tip"), ("Shop", "Shopping")]),
    notice("Are you sure?", "Yes", "Home"),
    notice("Tip", "Again", "Tip"),
    notice("Shopping", "OK", "Home"),
    screen("Orphan", [("Back", "Home")]),
  ])

  flow.set_skippable(0, true)
  expect screen_cautions(flow) == [
    (0, :not_skipped(:wrong_action_count)),
    (1, :doubtful_skip(:sounds_like_safeguard)),
    (2, :not_skipped(:leads_into_ring)),
    (4, :unreachable),
  ]
}

test "a safeguard's word is heard whatever punctuation is round it" {
  title = each(
    "Enter your “PIN”",
    "Re-confirm",
    "Sign in (password)",
    "PIN/passcode",
    "Verify…",
    "Face-ID",
  )
  flow = outline("App", [screen("Home", [("Pay", title)]), notice(title, "OK", "Home")])
  expect screen_cautions(flow) == [(1, :doubtful_skip(:sounds_like_safeguard))]
}

test "a marked screen with two actions has a caution until it's skipped" {
  var flow = outline("App", [
    screen("Home", [("Pay", "Tip")]),
    screen("Tip", [("OK", "Home"), ("Again", "Tip")]),
  ])

  flow.set_skippable(1, true)
  expect screen_cautions(flow) == [(1, :not_skipped(:way_back_not_chosen))]
  flow.set_way_back(1, "OK")
  expect screen_cautions(flow) == [(1, :not_skipped(:leads_into_ring))]
  flow.set_way_back(1, "Again")
  expect screen_cautions(flow) == [(1, :not_skipped(:way_back_goes_elsewhere))]
  flow.link(1, "Again", 0)
  expect screen_cautions(flow).is_empty()
}
