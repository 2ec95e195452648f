// A new way round a safeguard, and its warning before the pick, on the item and in the list's text.
import test_tabs { css, open_tab }
import ../reading { differences, open_finding, open_with }
import ../rules/cases { apps, paying }
import ../rules/example { example_twins }
import ../rules/flow { Name }
import ../rules/outline { Entry, notice, screen }
import ../rules/twins { Twins }

with test_tabs

// Picks iPhone as correct at the first difference, which has to give Android these edits.
fn expect_warning(twins: Twins, edits: [Text]) {
  tab = open_with(twins)
  expect tab.texts(css(".choice[data-side=left] .caution"))
    == ["This weakens a safeguard in Android."]
  tab.click("iPhone is correct")
  tab.click("Change lists")
  expect tab.texts(css("[data-side=right] li")) == edits and tab.is_visible("Weakens a safeguard")
  tab.click("Copy the Android list")
  expect tab.copied() is some(text) and text.ends_with("**This weakens a safeguard.**\n")
  tab.click("Download the Android list")
  expect tab.downloads()[0].text() == tab.copied()
}

test "a Skip on the sign-in check warns, though Log out leads back to that check" {
  (on_iphone, on_android) = each(("Home", "Overview"), ("Payees", "Recipients"))
  var twins = example_twins()
  twins.left.add_action(0, "Skip", on_iphone)
  expect_warning(twins, ["On “Fingerprint”, add “Skip”, leading to “{on_android}”."])
}

test "a Cancel that's made to pay warns, though Pay again leads back to the confirmation" {
  sent = screen("Sent", [("Done", "Home"), ("Pay again", "Review")], kind: :success)
  expect_warning(apps(paying(cancel: "Sent", sent: sent), paying(sent: sent)), [
    "On “Review”, make “Cancel” lead to “Sent” instead of “Home”.",
  ])
}

test "a Cancel that's made to pay warns, though it led to a screen of its own" {
  cancelled = screen("Cancelled", [("Close", "Home")])
  expect_warning(apps(paying(cancel: "Sent"), paying(cancel: "Cancelled") + [cancelled]), [
    "On “Review”, make “Cancel” lead to “Sent” instead of “Cancelled”.",
    "Remove “Cancelled”, which is no longer reached.",
  ])
}

test "a safeguard's button that only goes back, or stays put, has no warning" {
  tab = open_tab("/")
  for difference in ["“Cancel” leads to different screens", "Only iPhone offers “Resend code”"] {
    open_finding(tab, difference)
    expect tab.count(css(".choice")) >= 2 and tab.count(css(".caution")) == 0
  }
}

fn with_passcode(cancel: Name) -> List<Entry> {
  [
    screen("Home", [("Show PIN", "Passcode"), ("Card", "Card")]),
    screen("Passcode", [("Verify", "Your PIN"), ("Cancel", cancel)], kind: :identity),
    screen("Your PIN", [("Hide", "Card")]),
    screen("Card", [("Close", "Home")]),
  ]
}

test "a Cancel that's sent to a screen off the route warns, if Verify gets there later" {
  expect_warning(apps(with_passcode("Card"), with_passcode("Home")), [
    "On “Passcode”, make “Cancel” lead to “Card” instead of “Home”.",
  ])
}

test "a Cancel that's sent back along the route has no warning, though Verify gets there later" {
  tab = open_with(apps(with_passcode("Card"), with_passcode("Home")))
  expect differences(tab) == ["2 “Cancel” leads to different screens"]
  expect tab.count(css(".choice[data-side=right] .caution")) == 0
  tab.click("Android is correct")
  tab.click("Change lists")
  expect tab.texts(css("[data-side=left] li"))
    == ["On “Passcode”, make “Cancel” lead to “Home” instead of “Card”."]
  expect not tab.is_visible("Weakens a safeguard")
}

fn adding_payee(cancel: Name) -> List<Entry> {
  [
    screen("Home", [("Choose", "Amount"), ("New payee", "Details")]),
    screen("Details", [("Save", "Code"), ("Cancel", cancel)]),
    screen("Code", [("Verify", "Amount")], kind: :identity),
    screen("Amount", [("Pay", "Home")]),
  ]
}

test "a tap that's sent round a check warns, though it's a skipped notice's link that's edited" {
  expect_warning(
    apps(adding_payee("Amount"), adding_payee("Note") + [notice("Note", "OK", "Home")]),
    ["On “Note”, make “OK” lead to “Amount” instead of “Home”."],
  )
}

test "a safeguard's Cancel that's made to pay by way of a notice warns" {
  expect_warning(
    apps(paying(cancel: "Sent"), paying(cancel: "Not sent") + [notice("Not sent", "OK", "Home")]),
    ["On “Not sent”, make “OK” lead to “Sent” instead of “Home”."],
  )
}
