import test_tabs { css, open_tab }
import ../reading { open_finding, phones, record_exception, tally }

with test_tabs

test "picking an app shows the other team's work, and picking it again takes that back" {
  tab = open_tab("/")
  open_finding(tab, "Cancel")
  tab.click("iPhone is correct")
  expect tab.texts(css(".edits li"))
    == ["On “Check and send”, make “Cancel” lead to “Overview” instead of “Recipients”."]
  expect tab.texts(css(".ruling")) == ["Android to change"] and tally(tab) == "5 1 0"
  tab.click("iPhone is correct")
  expect tab.count(css(".ruling")) == 0 and tally(tab) == "6 0 0"
}

test "the choice that would drop an identity check carries a warning" {
  tab = open_tab("/")
  expect tab.texts(css(".choice[data-side=right] .caution"))
    == ["This weakens a safeguard in iPhone."]
  expect tab.count(css(".caution")) == 1
}

test "an exception needs a reason, and a half-written one doesn't follow to the next difference" {
  tab = open_tab("/")
  tab.click("It's an intended exception")
  tab.type("Why is it intended?", "  ")
  expect tab.is_disabled("Record exception") and tally(tab) == "6 0 0"
  tab.type("Why is it intended?", "Half a")
  open_finding(tab, "Share receipt")
  tab.click("It's an intended exception")
  expect tab.value("Why is it intended?") == ""
  tab.type("Why is it intended?", "A trial")
  tab.click("Record exception")
  tab.click("Change the reason")
  expect tab.value("Why is it intended?") == "A trial" and tally(tab) == "5 0 1"
}

test "apps whose differences are all intended aren't called equivalent" {
  tab = open_tab("/")
  for number in 1..=6 {
    record_exception(tab, "Agreed")
    if number < 6 { tab.click("Next undecided") }
  }

  expect tab.is_visible("Not equivalent, but every difference found is intended")
  expect tab.texts(css(".checked"))
    == ["Found 6 differences in 12 pairs of screens. 3 screens lie beyond a difference, unchecked."]
}

test "a ruling can be undone and redone, and outlasts a reload" {
  tab = open_tab("/")
  tab.click("iPhone is correct")
  tab.click("Undo")
  expect tally(tab) == "6 0 0" and tab.is_disabled("Undo")
  tab.press("ctrl+shift+z")
  tab.reload()
  expect tally(tab) == "5 1 0"
}

test "two tabs keep each other's rulings, and neither can undo the other's" {
  (first, second) = (open_tab("/"), open_tab("/"))
  first.click("iPhone is correct")
  open_finding(second, "Share receipt")
  record_exception(second, "A trial")
  expect tally(first) == "4 1 1" and tally(second) == "4 1 1"
  expect first.is_disabled("Undo")
}

test "there's a way back from a route of one's own" {
  tab = open_tab("/")
  tab.click(css(".stop", text: "Open"))
  tab.click("Unlock on iPhone")
  tab.click("Not now on Android")
  tab.click("Log out on iPhone")
  expect phones(tab) == "Face check | Fingerprint | Alike"
  tab.click("Back to the difference")
  expect phones(tab) == "Passcode | Card PIN | Differ"
}

test "a double click makes a ruling, and doesn't take it back" {
  tab = open_tab("/")
  tab.double_click("iPhone is correct")
  expect tally(tab) == "5 1 0"
}

test "the choices follow along when Redo takes the open difference away" {
  tab = open_tab("/")
  for label in ["iPhone is correct", "Change lists", "Mark as shipped", "Differences", "Undo"] {
    tab.click(label)
  }

  open_finding(tab, "Show PIN")
  expect tab.count(css(".edits li")) == 2
  tab.click("Redo")
  expect tally(tab) == "6 0 0" and tab.count(css(".choice")) == 3
}

test "a half-written reason is still there after a look at the screens" {
  tab = open_tab("/")
  tab.click("It's an intended exception")
  expect tab.is_focused("Why is it intended?")
  tab.type("Why is it intended?", "Agreed with")
  tab.click("Screens")
  tab.click("Differences")
  expect tab.value("Why is it intended?") == "Agreed with"
  expect not tab.is_focused("Why is it intended?")
}

test "a half-written reason outlasts every way of leaving its difference, until it's recorded or canceled" {
  away = each("Screens", "Action names", "Change lists", "another difference", "the map")
  tab = open_tab("/")
  tab.click("It's an intended exception")
  tab.type("Why is it intended?", "Agreed with")
  match away {
    "another difference" => open_finding(tab, "Share receipt")
    "the map" => tab.press_in(css(".pair[data-standing=differs]", showing: "Payment sent"), "enter")
    else => tab.click(away)
  }

  tab.click("Differences")
  open_finding(tab, "Show PIN")
  expect tab.value("Why is it intended?") == "Agreed with"
  tab.click("Cancel")
  tab.click("It's an intended exception")
  expect tab.value("Why is it intended?") == ""
}

test "a half-written reason doesn't follow into another project" {
  tab = open_tab("/")
  tab.click("It's an intended exception")
  tab.type("Why is it intended?", "Agreed with")
  expect tab.is_visible("Record exception")
  tab.click("New")
  tab.click("The example bank")
  expect not tab.is_visible("Record exception")
}

test "a pick warns beforehand of what it will do once the exception's bridge has gone" {
  tab = open_tab("/")
  record_exception(tab, "Agreed")
  tab.click("Carry on from here")
  tab.click("Verify on iPhone")
  tab.click("Save bridge")
  expect tab.texts(css(".caution")) == ["This weakens a safeguard in iPhone."]
  tab.click("Android is correct")
  expect tab.texts(css(".caution")) == ["This weakens a safeguard in iPhone."]
  expect tab.texts(css(".edits li")).last() == "Remove “Passcode”, which is no longer reached."
}
