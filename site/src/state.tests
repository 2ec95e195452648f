import json
import test_tabs { BrowserTab, css, open_tab }
import ./reading { open_screen, skip_it, tally }
import ./rules/cases

with test_tabs

// Another tab saves this while `tab` is asleep. Returns the text that it saved.
fn save_unheard(tab: BrowserTab, other: Project) -> Text {
  text = json.encode(other)
  tab.store(:local, "project", text, is_heard: false)
  text
}

fn payments() -> Project {
  Project { twins: cases.apps(cases.short_payment(), cases.short_payment()) }
}

test "Undo doesn't erase rulings that this tab never heard of" {
  tab = open_tab("/")
  tab.click("iPhone is correct")
  _ = save_unheard(tab, cases.following(example_twins(), :right))
  tab.click("Undo")
  tab.reload()
  expect tally(tab) == "0 6 0"
}

test "a new project doesn't replace rulings that this tab never heard of" {
  tab = open_tab("/")
  _ = save_unheard(tab, cases.following(example_twins(), :right))
  tab.click("New")
  tab.click("Two blank apps")
  tab.reload()
  expect tally(tab) == "0 6 0"
}

test "deleting a screen doesn't delete another, in a project that this tab hasn't shown" {
  tab = open_tab("/")
  open_screen(tab, "Payees in iPhone")
  _ = save_unheard(tab, payments())
  tab.click("Delete screen")
  expect tab.is_visible("Review in iPhone")
  expect tab.count(css(".toast", showing: "Deleted")) == 0
}

// Each is a way to change the project: the controls that lead there, and last the one that saves.
const ways_to_save: List<List<Text>> = [
  ["iPhone is correct"],
  ["iPhone is correct", "iPhone is correct"],
  ["iPhone is correct", "Undo"],
  ["iPhone is correct", "Undo", "Redo"],
  ["iPhone is correct", "Change lists", "Mark as shipped"],
  ["iPhone is correct", "New", "The example bank", "Replace"],
  ["New", "Two blank apps"],
  ["Action names", "Pair Resend code with Send again"],
  ["Action names", "Unpair Cards and Wallet"],
  ["Screens", "Payees in iPhone", "Remove Back"],
  ["Screens", "Payees in iPhone", "Open the app here"],
  ["Screens", "Payees in iPhone", "Delete screen"],
  ["Screens", "Payees in iPhone", skip_it],
]

test "no control saves over a change that this tab hasn't shown, and each says so" {
  steps = ways_to_save[each(0..ways_to_save.size)]
  tab = open_tab("/")
  for label in steps[..steps.size - 1] { tab.click(label) }
  var other = cases.following(example_twins(), :right)
  other.twins.left.rename("iPad")
  text = save_unheard(tab, other)
  tab.click(steps[steps.size - 1])
  expect tab.stored(:local, "project") == text
  expect tab.count(css(".toast", showing: "the project has changed in another tab")) == 1
  tab.click("Differences")
  expect tally(tab) == "0 6 0" and tab.is_disabled("Undo") and tab.is_disabled("Redo")
}

test "a title that wasn't saved isn't shown as if it were, and the next try works" {
  tab = open_tab("/")
  open_screen(tab, "Payees in iPhone")
  _ = save_unheard(tab, cases.following(example_twins(), :right))
  for shown in ["Payees", "People"] {
    tab.type("Title", "People")
    tab.press("enter")
    expect tab.value("Title") == shown and tab.is_visible("{shown} in iPhone")
  }
}

test "a rename doesn't drop a ruling that this tab hasn't shown" {
  tab = open_tab("/")
  open_screen(tab, "On its way in Android")
  text = save_unheard(tab, cases.following(example_twins(), :right))
  tab.type("Name of Share receipt", "Share")
  tab.press("enter")
  expect tab.stored(:local, "project") == text
  tab.type("Name of Share receipt", "Share")
  tab.press("enter")
  tab.click("Differences")
  expect tab.is_visible("Only Android offers “Share”") and tally(tab) == "0 6 0"
}

test "a save that fails isn't taken for another tab's change" {
  tab = open_tab("/")
  tab.click("iPhone is correct")
  tab.set_storage_full(true)
  for _ in 0..2 {
    tab.click("Next undecided")
    tab.click("iPhone is correct")
  }

  expect tally(tab) == "3 3 0"
}
