import test_tabs { css, open_tab }
import ../reading { open_finding, phones, record_exception }

with test_tabs

test "the map draws each pair, and marks those that differ" {
  tab = open_tab("/")
  expect tab.count(css(".pair")) == 12 and tab.count(css(".tap")) == 11
  record_exception(tab, "Agreed")
  expect tab.texts(css("[data-standing=intended] [data-side]")) == ["Passcode", "Card PIN"]
  expect tab.texts(css("[data-standing=differs] [data-side=left]"))
    == ["Card frozen", "Text code", "Payment sent", "Home"]
  expect tab.texts(css(".unchecked")) == [
    "Unchecked in iPhone, beyond a difference: “Your PIN”",
    "Unchecked in Android, beyond a difference: “Receipt”, “Card locked”",
  ]
}

test "picking a pair takes the phones there, and draws the route to it" {
  tab = open_tab("/")
  expect tab.texts(css(".taken + .tap")) == ["Unlock", "Cards", "Show PIN"]
  tab.click("Amount and How much?: alike")
  expect phones(tab) == "Amount | How much? | Alike"
  expect tab.texts(css(".taken + .tap")) == ["Unlock", "Pay someone", "Choose payee"]
  tab.click("Home and Recipients: differ")
  expect tab.texts(css(".decision h2")) == ["“Cancel” leads to different screens"]
}

test "a pair is only drawn as intended once all of its differences are" {
  tab = open_tab("/")
  open_finding(tab, "Resend code")
  record_exception(tab, "Agreed")
  expect tab.is_visible("Text code and One-time code: differ")
  open_finding(tab, "Send again")
  record_exception(tab, "Agreed")
  expect tab.is_visible("Text code and One-time code: differ as intended")
}
