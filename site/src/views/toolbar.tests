import json
import test_tabs { BrowserTab, css, open_tab }
import ../reading { open_file, phones, tally }
import ../rules/cases
import ../rules/example { example_twins }
import ../rules/project { Project }

with test_tabs

fn add_action(tab: BrowserTab, screen: Str, name: Str, destination: Str) {
  tab.click(screen)
  tab.type("New action", name)
  tab.type("Where it leads", destination)
  tab.click("Add action")
  tab.click(screen)
}

test "two apps can be listed from nothing, paired and compared" {
  tab = open_tab("/")
  tab.click("New")
  tab.click("Two blank apps")
  add_action(tab, "Home in First app", "Pay", "Sure?")
  add_action(tab, "Home in Second app", "Send", "Sent")
  tab.click("Sure? in First app")
  tab.type("Kind", "Confirmation")
  tab.click("Action names")
  expect tab.is_visible("No names are paired yet.")
  tab.click("Pair Pay with Send")
  tab.click("Differences")
  expect tab.texts(css(".headline")) == ["Only First app asks to confirm after “Pay”"]
  expect phones(tab) == "Sure? | Sent | Differ"
}

test "work is only replaced after a question, and Undo brings it back" {
  tab = open_tab("/")
  tab.click("iPhone is correct")
  for answer in ["Cancel", "Replace"] {
    expect tally(tab) == "5 1 0"
    tab.click("New")
    tab.click("The example bank")
    tab.click(answer)
  }

  expect tally(tab) == "6 0 0"
  tab.click("Undo")
  expect tally(tab) == "5 1 0"
}

test "a saved file opens in another browser, with its decisions" {
  tab = open_tab("/")
  tab.click("iPhone is correct")
  tab.click("Save to a file")
  saved = tab.downloads()[0]
  expect saved.name == "iPhone and Android.json"
  other = open_tab("/", browser: "laptop")
  open_file(other, saved.text())
  expect tally(other) == "5 1 0"
}

test "a file that marks an identity check as skippable is refused" {
  var twins = example_twins()
  twins.left.set_kind(3, :error)
  tab = open_tab("/")
  open_file(tab, json.encode(Project { twins }).replace(`"error"`, `"identity"`))
  expect tab.has_text(css(".toast"), "can't be skippable") and tab.is_disabled("Undo")
}

test "a saved project that's damaged is reported" {
  tab = open_tab("/")
  expect tab.count(css(".alert")) == 0
  tab.store(:local, "project", "\{")
  tab.reload()
  expect tab.has_text(css(".alert"), "can't be read") and tally(tab) == "6 0 0"
}

test "the help opens and closes" {
  tab = open_tab("/")
  tab.click("How it works")
  expect tab.is_visible("What counts as a difference")
  tab.click("Close")
  expect not tab.is_visible("What counts as a difference")
}

test "a verdict of equivalence names the screens that it never came to" {
  tab = open_tab("/")
  tab.click("New")
  tab.click("Two blank apps")
  tab.type("New screen in Second app", "Loans")
  tab.click("Add screen to Second app")
  tab.click("Differences")
  expect tab.is_visible("The flows are equivalent")
  expect tab.texts(css(".left-out li")) == ["Loans Unreachable"]
}

test "a file in which two of an app's screens have one title is refused" {
  tab = open_tab("/")
  text = json.encode(Project { twins: cases.swapped_links() })
  open_file(tab, text.replace(`"title":"Help"`, `"title":"Card"`))
  expect tab.has_text(css(".toast"), "iPhone has two screens titled “Card”")
  expect tab.is_disabled("Undo")
}

test "a file that has no ids left for new screens is refused" {
  tab = open_tab("/")
  text = json.encode(Project { twins: cases.missing_passcode() })
  open_file(tab, text.replace(`"next_id":2`, `"next_id":9223372036854775807`))
  expect tab.has_text(css(".toast"), "Android has an id that's too high")
    and tab.is_disabled("Undo")
}

test "a file can't repeat a name that the editor would call taken" {
  (name, repeated) = each(
    (`"title":"Payees"`, `"title":"HOME"`),
    (`"title":"Receipt"`, `"title":" Wallet "`),
    (`"name":"Android"`, `"name":"iphone"`),
  )

  tab = open_tab("/")
  open_file(tab, json.encode(Project { twins: example_twins() }).replace(name, repeated))
  expect tab.count(css(".toast", showing: "can't be opened")) == 1 and tab.is_disabled("Undo")
}
