import test_tabs { css, open_tab, wait }
import ./reading { open_finding, open_project, open_with, phones }
import ./rules/cases

with test_tabs

test "a replay shows each screen on the route, notices included, and stops at the difference" {
  tab = open_tab("/")
  expect tab.texts(css(".stop")) == ["Open", "Unlock / Sign in", "Cards / Wallet", "Show PIN"]
  tab.click("Replay route")
  expect tab.texts(css(".action.next")) == ["Unlock", "Sign in"]
  var seen = List<Text>()
  for _ in 0..5 {
    seen.push(phones(tab))
    wait(1100ms)
  }

  expect seen == [
    "Face check | Fingerprint | Alike",
    "Home | What's new | Skipping",
    "Home | Overview | Alike",
    "Your card | Wallet | Alike",
    "Passcode | Card PIN | Differ",
  ]

  expect tab.is_visible("Replay route") and tab.is_disabled("Step forward")
}

test "a replay can be paused and stepped through" {
  tab = open_tab("/")
  tab.click("Replay route")
  wait(2300ms)
  tab.click("Pause")
  wait(10s)
  expect phones(tab) == "Home | Overview | Alike"
  tab.click("Step back")
  expect phones(tab) == "Home | What's new | Skipping"
  tab.click(css(".stop", showing: "Cards"))
  expect phones(tab) == "Your card | Wallet | Alike"
  tab.click("Step forward")
  expect phones(tab) == "Passcode | Card PIN | Differ"
}

test "opening another difference stops the replay" {
  tab = open_tab("/")
  tab.click("Replay route")
  open_finding(tab, "Cancel")
  wait(2s)
  expect phones(tab) == "Home | Recipients | Differ" and tab.is_visible("Replay route")
}

test "a press on either phone moves both, even off the route" {
  tab = open_tab("/")
  tab.click(css(".stop", showing: "Unlock"))
  tab.click("Send money on Android")
  expect phones(tab) == "Payees | Recipients | Alike"
  tab.click("Choose payee on iPhone")
  expect phones(tab) == "Scam tips | How much? | Skipping"
  tab.click("Next on Android")
  expect phones(tab) == "Review payment | Check and send | Alike"
  expect tab.count(css(".stop")) == 5
}

test "an action with no partner moves neither phone, and says why" {
  tab = open_tab("/")
  tab.click("Copy PIN on Android")
  expect phones(tab) == "Passcode | Card PIN | Differ"
  expect tab.is_visible("iPhone has nothing here that's paired with “Copy PIN”.")
}

test "a press that the route makes next keeps to it, even while the other phone is on a notice" {
  tab = open_tab("/")
  tab.click(css(".stop", text: "Open"))
  tab.click("Unlock on iPhone")
  tab.click("Cards on iPhone")
  expect phones(tab) == "Your card | Wallet | Alike" and tab.count(css(".stop")) == 4
}

test "a replay shows each tap of a bridge, and the phone with fewer waits" {
  tab = open_project(cases.signed_in(cases.sign_in()))
  open_finding(tab, "asks to confirm")
  expect tab.texts(css(".stop")) == [
    "Open",
    "Bridge iPhone: Look / Android: Sign in",
    "Bridge iPhone waits / Android: Enter PIN",
    "Pay",
    "Next",
  ]

  tab.click("Replay route")
  var seen = List<Text>()
  for _ in 0..5 {
    seen.push("{phones(tab)}: {tab.texts(css(".action.next")).join(", ")}")
    wait(1100ms)
  }

  expect seen == [
    "Face ID | Welcome | Bridge: Look, Sign in",
    "Home | PIN | Bridge: Enter PIN",
    "Home | Home | Alike: Pay, Pay",
    "Amount | Amount | Alike: Next, Next",
    "Review | Sent | Differ: ",
  ]
}

test "a bridge can be crossed by pressing its taps, and left once it's crossed" {
  tab = open_project(cases.signed_in(cases.sign_in()))
  open_finding(tab, "asks to confirm")
  tab.click(css(".stop", text: "Open"))
  for label in ["Look on iPhone", "Pay on iPhone"] { tab.click(label) }
  expect phones(tab) == "Home | PIN | Bridge"
  for label in ["Enter PIN on Android", "Pay on iPhone", "Back on Android"] { tab.click(label) }
  expect phones(tab) == "Home | Home | Alike" and tab.is_visible("Back to the difference")
}

test "a skipped screen's way back moves neither phone, though the other has a Back too" {
  var twins = cases.tips_with_back()
  cases.choose_way_back(edit twins.left, "Tips", "Back")
  tab = open_with(twins)
  for label in ["Pay on iPhone", "Back on iPhone"] { tab.click(label) }
  expect phones(tab) == "Tips | Amount | Skipping" and tab.texts(css(".stop")) == ["Open", "Pay"]
  expect tab.has_text(css(".hint"), "“Tips” is skipped, so its way back, “Back”, isn't followed.")
  tab.click("Got it on iPhone")
  expect phones(tab) == "Amount | Amount | Alike" and not tab.has_text(css(".hint"), "way back")
}
