import test_tabs { css, open_tab }
import ../reading { open_finding, open_project, phones, record_exception }
import ../rules/cases
import ../rules/project { Project }

with test_tabs

test "the map draws each pair, and marks those that differ" {
  tab = open_tab("/")
  expect tab.count(css(".pair")) == 12 and tab.count(css(".tap")) == 11
  record_exception(tab, "Agreed")
  expect tab.texts(css("[data-standing=intended] [data-side]")) == ["Passcode", "Card PIN"]
  expect tab.texts(css("[data-standing=differs] [data-side=left]"))
    == ["Card frozen", "Text code", "Payment sent", "Home"]
  expect tab.texts(css(".unchecked")) == [
    "Unchecked in iPhone, beyond a difference: “Your PIN”",
    "Unchecked in Android, beyond a difference: “Receipt”, “Card locked”",
  ]
}

test "picking a pair takes the phones there, and draws the route to it" {
  tab = open_tab("/")
  expect tab.texts(css(".taken + .tap")) == ["Unlock", "Cards", "Show PIN"]
  tab.click("Amount and How much?: alike")
  expect phones(tab) == "Amount | How much? | Alike"
  expect tab.texts(css(".taken + .tap")) == ["Unlock", "Pay someone", "Choose payee"]
  tab.click("Home and Recipients: differ")
  expect tab.texts(css(".decision h2")) == ["“Cancel” leads to different screens"]
}

test "a pair is only drawn as intended once all of its differences are" {
  tab = open_tab("/")
  open_finding(tab, "Resend code")
  record_exception(tab, "Agreed")
  expect tab.is_visible("Text code and One-time code: differ")
  open_finding(tab, "Send again")
  record_exception(tab, "Agreed")
  expect tab.is_visible("Text code and One-time code: differ as intended")
}

test "a bridge is marked, with each app's taps, and the screens that it goes through aren't drawn" {
  tab = open_project(cases.signed_in(cases.sign_in()))
  expect tab.count(css(".pair")) == 4 and tab.count(css(".over-bridge")) == 1
  expect tab.texts(css(".tap[data-side=left]")) == ["Look", "(waits)"]
  expect tab.texts(css(".tap[data-side=right]")) == ["Sign in", "Enter PIN"]
  expect tab.texts(css(".legend .app-name")) == ["iPhone", "Android"]
  expect tab.count(css(".taken")) == 0
  tab.click("Amount and Amount: alike")
  expect phones(tab) == "Amount | Amount | Alike"
  expect tab.count(css(".taken")) == 2 and tab.count(css(".taken.over-bridge")) == 1
}

test "a bridge is drawn after its own tap, where another leads to the same screens" {
  tab = open_project(cases.bridged(Project { twins: cases.missing_passcode() }, 1, ["Verify"], []))
  expect tab.texts(css(".tap")) == ["Show PIN", "Quick PIN", "Verify", "(waits)"]
}
