import test_tabs { css, open_tab }
import ../reading { open_finding, tally }

with test_tabs

test "a difference that's only two names for one action can be paired away" {
  tab = open_tab("/")
  expect tab.count(css(".offer")) == 0
  open_finding(tab, "Resend code")
  tab.click("Pair Resend code with Send again")
  expect tally(tab) == "4 0 0"
  tab.click("Action names")
  expect tab.texts(css("td .app-name"))[20..] == ["Resend code", "Send again"]
  expect tab.texts(css(".chips[data-side=left]")) == ["None"]
  expect tab.texts(css(".chips[data-side=right] .badge")) == ["Close", "Copy PIN", "Share receipt"]
  expect tab.texts(css(".shared .badge"))
    == ["Back", "Cancel", "Done", "Edit", "Hide PIN", "Show PIN", "Verify"]
}

test "unpairing two names makes a difference, and pairing them by hand mends it" {
  tab = open_tab("/")
  tab.click("Action names")
  tab.click("Unpair Unlock and Sign in")
  expect tab.texts(css(".offer p")) == ["Is Unlock the same action as Sign in?"]
  tab.click("Differences")
  expect tab.is_visible("The apps differ as soon as they open")

  tab.click("Action names")
  tab.type("iPhone action", "Unlock")
  expect tab.is_disabled("Pair")
  tab.type("Android action", "Sign in")
  tab.click("Pair")
  tab.click("Differences")
  expect tally(tab) == "6 0 0"
}

test "two names can't be paired twice" {
  tab = open_tab("/")
  tab.click("Action names")
  tab.type("iPhone action", "Cards")
  tab.type("Android action", "Wallet")
  expect tab.is_disabled("Pair") and tab.is_visible("Those are already paired.")
}
