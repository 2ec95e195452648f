import test_tabs { BrowserTab, css, open_tab }
import ../reading {
  edit_screen, excuse_card_and_loan, open_finding, open_screen, open_with, record_exception, tally,
}
import ../rules/cases
import ../rules/outline { screen }
import ../rules/twins { Tap, Twins }

with test_tabs

fn pairings(tab: BrowserTab) -> List<Text> {
  tab.click("Action names")
  tab.texts(css(".pairs .app-name")).chunks(2).map(names => names.join(" = "))
}

test "an exception follows its renamed action, and one Undo takes both back" {
  tab = open_tab("/")
  open_finding(tab, "Share receipt")
  record_exception(tab, "A trial")
  edit_screen(tab, "On its way in Android", "Name of Share receipt", "Share")
  for name in ["Share", "Share receipt"] {
    open_finding(tab, "Only Android offers “{name}”")
    expect tab.texts(css(".reason")) == ["A trial"] and tally(tab) == "5 0 1"
    tab.click("Undo")
  }
}

fn with_typo() -> Twins {
  home = screen("Home", [("Pay", "Amount")])
  review = screen("Review", [("Send", "Home")], kind: :confirmation)
  var twins = cases.apps(
    [home, screen("Amount", [("Contnue", "Review"), ("Back", "Home")]), review],
    [home, screen("Amount", [("Next", "Review"), ("Back", "Home")]), review],
  )

  twins.pairings.add(Tap { left: "Contnue", right: "Next" })
  twins
}

test "mending a typo keeps two apps equivalent" {
  new_name = each("Continue", "Next")
  tab = open_with(with_typo())
  edit_screen(tab, "Amount in iPhone", "Name of Contnue", new_name)
  expect tab.is_visible("The flows are equivalent")
  expect pairings(tab) == if new_name == "Next" { [] } else { ["Continue = Next"] }
  tab.click("Undo")
  expect pairings(tab) == ["Contnue = Next"] and tab.is_disabled("Undo")
}

test "a name that's still used elsewhere keeps its partner, and shares it with the new one" {
  tab = open_tab("/")
  before = tab.texts(css(".headline"))
  edit_screen(tab, "Amount in iPhone", "Name of Continue", "Proceed")
  expect tab.texts(css(".headline")) == before and before.size == 6
  expect pairings(tab).filter(it => it.ends_with("Next")) == ["Continue = Next", "Proceed = Next"]
}

test "taking a name that the app uses elsewhere changes no pairing" {
  tab = open_tab("/")
  before = pairings(tab)
  edit_screen(tab, "Amount in iPhone", "Name of Continue", "Cancel")
  expect tab.texts(css(".headline"))[0] == "“Choose payee” leads to different screens"
  expect pairings(tab) == before and before.size == 10
}

test "a ruling on where a tap leads follows its rename, and the one on its namesake stays" {
  tab = open_with(cases.back_and_up())
  excuse_card_and_loan(tab)
  edit_screen(tab, "Card in Android", "Name of Up", "Return")
  expect tally(tab) == "0 0 2"
  tab.click("Change lists")
  expect tab.texts(css(".reason")) == ["Cards are being redone", "Loans are closing"]
  expect pairings(tab) == ["Back = Up", "Back = Return"]
}

test "a half-written reason follows a renamed action, and is still there after Undo" {
  tab = open_tab("/")
  open_finding(tab, "Share receipt")
  tab.click("It's an intended exception")
  tab.type("Why is it intended?", "Agreed with")
  edit_screen(tab, "On its way in Android", "Name of Share receipt", "Share")
  open_finding(tab, "“Share”")
  expect tab.value("Why is it intended?") == "Agreed with"
  tab.click("Undo")
  open_finding(tab, "“Share receipt”")
  expect tab.value("Why is it intended?") == "Agreed with"
}

test "a renamed action doesn't come by the exception of a removed one that had its name" {
  tab = open_tab("/")
  open_finding(tab, "Share receipt")
  record_exception(tab, "A trial")
  open_screen(tab, "On its way in Android")
  tab.click("Remove Share receipt")
  tab.type("New action", "Pay again")
  tab.type("Where it leads", "Receipt")
  tab.press_in("New action", "enter")
  tab.click("Differences")
  edit_screen(tab, "On its way in Android", "Name of Pay again", "Share receipt")
  expect tab.texts(css(".headline")).has("Only Android offers “Share receipt”")
  expect tally(tab) == "6 0 0"
}
