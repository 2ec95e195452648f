import ./example { example_twins }
import ./outline { notice, outline, screen }

expect cautions(example_twins().left).is_empty() and cautions(example_twins().right).is_empty()

test "each doubtful screen gets its caution" {
  var flow = outline("App", [
    screen("Home", [("Pay", "Are you sure?"), ("Tour", "Tip"), ("Shop", "Shopping")]),
    notice("Are you sure?", "Yes", "Home"),
    notice("Tip", "Again", "Tip"),
    notice("Shopping", "OK", "Home"),
    screen("Orphan", [("Back", "Home")]),
  ])

  flow.set_skippable(0, true)
  expect cautions(flow).into_list()
    == [(0, :not_one_way), (1, :sounds_like_safeguard), (2, :endless), (4, :unreachable)]
}

test "a safeguard's word is heard whatever punctuation is round it" {
  title = each(
    "Enter your “PIN”",
    "Re-confirm",
    "Sign in (password)",
    "PIN/passcode",
    "Verify…",
    "Face-ID",
  )
  flow = outline("App", [screen("Home", [("Pay", title)]), notice(title, "OK", "Home")])
  expect cautions(flow).into_list() == [(1, :sounds_like_safeguard)]
}

test "a marked screen with two actions has a caution until it's skipped" {
  var flow = outline("App", [
    screen("Home", [("Pay", "Tip")]),
    screen("Tip", [("OK", "Home"), ("Again", "Tip")]),
  ])

  flow.set_skippable(1, true)
  expect cautions(flow).into_list() == [(1, :no_way_back)]
  flow.set_way_back(1, "OK")
  expect cautions(flow).into_list() == [(1, :endless)]
  flow.set_way_back(1, "Again")
  expect cautions(flow).into_list() == [(1, :not_back)]
  flow.link(1, "Again", 0)
  expect cautions(flow).is_empty()
}
