// A notice's way back, from the Screens tab to the verdict, the replay and the change lists.
import test_tabs { BrowserTab, css, open_tab }
import ../reading {
  bridges, differences, edit_screen, open_file, open_screen, open_with, phones, press_all,
  record_exception, skip_it, ways,
}
import ../rules/cases
import ../rules/flow { Name }
import ../rules/outline { Entry, screen }
import ../rules/twins { Twins }

with test_tabs

const after_pay = "1 “Pay” leads to different screens"

// This ends with Tips open on the Screens tab.
fn with_back_chosen(twins: Twins) -> BrowserTab {
  tab = open_with(twins)
  open_screen(tab, "Tips in iPhone")
  tab.type("Way back", "Back")
  tab
}

fn found(tab: BrowserTab) -> List<Text> {
  tab.click("Differences")
  differences(tab)
}

fn expect_equivalent(tab: BrowserTab, pairs: Int) {
  expect found(tab).is_empty() and tab.is_visible("The flows are equivalent")
  expect tab.texts(css(".checked"))
    == ["Every reachable pair of screens was checked, {pairs} pairs in all, and none differs."]
}

fn expect_tips_skipped(tab: BrowserTab) {
  expect_equivalent(tab, 4)
  expect tab.texts(css(".left-out li")) == ["Tips Skipped"]
}

test "choosing a way back skips a notice, and Undo or clearing it brings the difference back" {
  tab = open_with(cases.tips_with_back())
  expect found(tab) == [after_pay]
  edit_screen(tab, "Tips in iPhone", "Way back", "Back")
  expect_tips_skipped(tab)
  tab.click("Undo")
  expect found(tab) == [after_pay] and tab.is_disabled("Undo")
  tab.click("Redo")
  edit_screen(tab, "Tips in iPhone", "Way back", "No way back")
  expect found(tab) == [after_pay]
  tab.click("Undo")
  expect_tips_skipped(tab)
}

test "a way back is still there after a reload, and in a saved file" {
  tab = with_back_chosen(cases.tips_with_back())
  tab.reload()
  expect_tips_skipped(tab)
  tab.click("Save to a file")
  other = open_tab("/", browser: "laptop")
  open_file(other, tab.downloads()[0].text())
  expect_tips_skipped(other)
}

test "the Screens tab shows the way back, or says that one can be chosen" {
  tab = with_back_chosen(cases.tips_with_back())
  expect ways(tab) == ["Got it → Amount", "Back → Home Way back"]
    and tab.count(css(".caution")) == 0
  tab.click("Undo")
  expect ways(tab) == ["Got it → Amount", "Back → Home"] and tab.value("Way back") == ""
  expect tab.texts(css(".caution")) == [
    "This isn't skipped, because it has two actions. To skip it, pick one of them as its way back.",
  ]
}

test "a replay doesn't dismiss a notice by its way back, and a change list doesn't copy that notice" {
  var twins = cases.tips_with_back(is_back_first: each(false, true))
  twins.right.link(1, "Next", 3)
  twins.right.remove_screen(2)
  tab = with_back_chosen(twins)
  expect found(tab) == ["2 Only iPhone asks to confirm after “Next”"]
  tab.click(css(".stop", text: "Open"))
  tab.click("Step forward")
  expect phones(tab) == "Tips | Amount | Skipping" and tab.texts(css(".action.next")) == ["Got it"]
  tab.click("iPhone is correct")
  tab.click("Change lists")
  expect tab.texts(css("[data-side=right] li")) == [
    "Add a confirmation, “Review”, where “Send” leads to “Sent” and “Edit” leads to “Amount”.",
    "On “Amount”, make “Next” lead to “Review” instead of “Sent”.",
  ]

  expect tab.is_visible("Once the changes below are shipped, the flows will be equivalent.")
}

test "a way back follows a rename of either action" {
  tab = with_back_chosen(cases.tips_with_back())
  for (name, new_name) in [("Back", "Not now"), ("Got it", "OK")] {
    tab.type("Name of {name}", new_name)
    tab.press("enter")
    expect tab.value("Way back") == "Not now"
  }

  expect ways(tab) == ["OK → Amount", "Not now → Home Way back"]
  expect_tips_skipped(tab)
}

test "a third action clears a way back, which doesn't come back by itself" {
  tab = with_back_chosen(cases.tips_with_back())
  tab.type("New action", "Help")
  tab.type("Where it leads", "Home")
  tab.click("Add action")
  expect not tab.is_visible("Way back")
  expect tab.texts(css(".caution"))
    == ["This isn't skipped, because it doesn't have exactly one action."]
  expect found(tab) == [after_pay]
  open_screen(tab, "Tips in iPhone")
  tab.click("Remove Help")
  expect found(tab) == [after_pay]
  edit_screen(tab, "Tips in iPhone", "Way back", "Back")
  expect_tips_skipped(tab)
}

test "unmarking a screen clears its way back" {
  tab = with_back_chosen(cases.tips_with_back())
  tab.click(skip_it)
  expect not tab.is_visible("Way back")
  tab.click(skip_it)
  expect tab.value("Way back") == "" and found(tab) == [after_pay]
}

test "two notices in a row each need their own way back" {
  var twins = cases.tips_with_back()
  fees = twins.left.add_screen("Fees")
  for (from, action, to) in [(1, "Got it", fees), (fees, "OK", 2), (fees, "Back", 1)] {
    twins.left.link(from, action, to)
  }

  twins.left.set_skippable(fees, true)
  tab = with_back_chosen(twins)
  expect found(tab) == [after_pay] and phones(tab) == "Fees | Amount | Differ"
  edit_screen(tab, "Fees in iPhone", "Way back", "Back")
  expect found(tab).is_empty() and tab.is_visible("The flows are equivalent")
}

test "a notice with a way back gets the caution if it sounds like a safeguard" {
  tab = with_back_chosen(cases.tips_with_back())
  tab.type("Title", "Verify payee")
  tab.press("enter")
  expect found(tab).is_empty() and tab.is_visible("The flows are equivalent")
  expect tab.texts(css(".skip-caution span")) == [
    "“Verify payee” in iPhone is skipped, but it sounds like a confirmation or an identity check.",
  ]
}

test "a bridge passes over a notice with a way back, and breaks when that way back is cleared" {
  home = screen("Home", [("Refresh", "Home")])
  var twins = cases.apps(
    [screen("Face ID", [("Look", "Home")], kind: :identity), home],
    [
      screen("Welcome", [("Sign in", "PIN")]),
      screen("PIN", [("Enter PIN", "News")], kind: :identity),
      screen("News", [("OK", "Home"), ("Back", "PIN")]),
      home,
    ],
  )

  twins.right.set_skippable(2, true)
  tab = open_with(twins)
  edit_screen(tab, "News in Android", "Way back", "Back")
  record_exception(tab, "Agreed")
  tab.click("Carry on from here")
  press_all(tab, ["Look"], ["Sign in", "Enter PIN"])
  expect tab.count(css(".caution-text")) == 0
  tab.click("Save bridge")
  expect bridges(tab) == ["iPhone: Look; Android: Sign in → Enter PIN"]
  expect tab.count(css(".caution-text")) == 0
  edit_screen(tab, "News in Android", "Way back", "No way back")
  expect tab.texts(css(".bridge .caution-text")) == [
    "This bridge is broken, and isn't crossed. “Enter PIN” in Android no longer stops on “Home”.",
  ]
}

test "a screen that only a way back leads to is compared, since that notice isn't skipped" {
  var twins = cases.tips_with_back()
  twins.left.link(1, "Back", twins.left.add_screen("Payees"))
  twins.right = twins.left
  twins.right.rename("Android")
  tab = with_back_chosen(twins)
  expect_equivalent(tab, 6)
  expect tab.texts(css(".left-out li")).is_empty()
}

fn showing_pin(first: Name) -> List<Entry> {
  [
    screen("Home", [("Show PIN", first)]),
    screen("Passcode", [("Verify", "Your PIN")], kind: :identity),
    screen("Your PIN", [("Hide", "Home")]),
  ]
}

test "a notice whose way back leads on to the PIN isn't skipped, until that's sent back" {
  tips = screen("Tips", [("Got it", "Passcode"), ("Back", "Your PIN")])
  var twins = cases.apps(showing_pin("Passcode"), showing_pin("Tips") + [tips])
  cases.choose_way_back(edit twins.right, "Tips", "Back")
  tab = open_with(twins)
  expect found(tab) == ["1 Only iPhone checks identity after “Show PIN”"]
  expect phones(tab) == "Passcode | Tips | Differ"
  open_screen(tab, "Tips in Android")
  expect tab.value("Way back") == "Back"
    and tab.texts(css(".caution")) == [
      "This isn't skipped, because its way back doesn't lead to another screen that a customer must come through first, on every route here.",
    ]

  tab.type("Where Back leads", "Home")
  expect tab.count(css(".caution")) == 0
  expect_equivalent(tab, 3)
}

test "a notice with a way back isn't skipped if the app opens on it" {
  tips = screen("Tips", [("Got it", "Home"), ("Back", "Your PIN")])
  var twins = cases.apps(showing_pin("Passcode"), [tips] + showing_pin("Passcode"))
  cases.choose_way_back(edit twins.right, "Tips", "Back")
  expect found(open_with(twins)) == ["0 The apps open on different screens"]
}

fn showing_rates(first: Name) -> List<Entry> {
  [
    screen("Welcome", [("Sign in", "Face ID"), ("Rates", first)]),
    screen("Face ID", [("Look", "Home")], kind: :identity),
    screen("Home", [("Rates", first), ("Log out", "Welcome")]),
    screen("Rates", [("Close", "Welcome")]),
  ]
}

test "a notice isn't skipped if its way back leads to a screen that only some routes come through" {
  tips = screen("Tips", [("Got it", "Rates"), ("Back", "Home")])
  var twins = cases.apps(showing_rates("Tips") + [tips], showing_rates("Rates"))
  cases.choose_way_back(edit twins.left, "Tips", "Back")
  tab = open_with(twins)
  expect found(tab)
    == ["1 “Rates” leads to different screens", "3 “Rates” leads to different screens"]
  expect phones(tab) == "Tips | Rates | Differ"
  tab.click(css(".finding", showing: "3"))
  expect phones(tab) == "Tips | Rates | Differ"
  open_screen(tab, "Tips in iPhone")
  tab.type("Where Back leads", "Welcome")
  expect_equivalent(tab, 4)
}

test "a way back may lead to the notice before it, or further back" {
  var twins = cases.tips_with_back()
  fees = twins.left.add_screen("Fees")
  for (from, action, to) in [(1, "Got it", fees), (fees, "OK", 2), (fees, "Back", each(1, 0))] {
    twins.left.link(from, action, to)
  }

  for title in ["Tips", "Fees"] { cases.choose_way_back(edit twins.left, title, "Back") }
  expect_equivalent(open_with(twins), 4)
}

test "a way back may return from a Signed out notice to the account, with no caution" {
  face_id = screen("Face ID", [("Look", "Home")], kind: :identity)
  var twins = cases.apps(
    [
      face_id,
      screen("Home", [("Log out", "Signed out")]),
      screen("Signed out", [("OK", "Face ID"), ("Back", "Home")]),
    ],
    [face_id, screen("Home", [("Log out", "Face ID")])],
  )

  cases.choose_way_back(edit twins.left, "Signed out", "Back")
  tab = open_with(twins)
  expect_equivalent(tab, 2)
  expect tab.texts(css(".left-out li")) == ["Signed out Skipped"]
  expect tab.count(css(".skip-caution")) == 0
  tab.click("Screens")
  expect tab.count(css(".caution")) == 0
}

test "with a way back, the Screens tab fits a phone and survives random use" {
  set_time_limit(120s)
  tab = with_back_chosen(cases.tips_with_back())
  tab.resize(360, 740)
  expect not tab.overflows_horizontally(css("html"))
  tab.run_random_steps(30)
}
