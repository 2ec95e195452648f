import json
import test_tabs { BrowserTab, css, open_tab }
import ./reading { tally }
import ./rules/cases

with test_tabs

// Another tab saves this while `tab` is asleep. Returns the text that it saved.
fn save_unheard(tab: BrowserTab, other: Project) -> Text {
  text = json.encode(other)
  tab.store(:local, "project", text, is_heard: false)
  text
}

fn payments() -> Project {
  Project { twins: cases.apps(cases.short_payment(), cases.short_payment()) }
}

test "Undo doesn't erase rulings that this tab never heard of" {
  tab = open_tab("/")
  tab.click("iPhone is correct")
  _ = save_unheard(tab, cases.following(example_twins(), :right))
  tab.click("Undo")
  tab.reload()
  expect tally(tab) == "0 6 0"
}

test "nor does a new project replace them without a question" {
  tab = open_tab("/")
  _ = save_unheard(tab, cases.following(example_twins(), :right))
  tab.click("New")
  tab.click("Two blank apps")
  tab.reload()
  expect tally(tab) == "0 6 0"
}

test "deleting a screen doesn't delete another, in a project that this tab hasn't shown" {
  tab = open_tab("/")
  tab.click("Screens")
  tab.click("Payees in iPhone")
  _ = save_unheard(tab, payments())
  tab.click("Delete screen")
  expect tab.is_visible("Review in iPhone")
  expect tab.count(css(".toast", showing: "Deleted")) == 0
}
