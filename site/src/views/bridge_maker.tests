import json
import test_tabs { BrowserTab, css, open_tab }
import ../reading {
  bridges, differences, open_file, open_finding, open_project, open_with, phones, press_all,
  record_exception, tally,
}
import ../rules/cases
import ../rules/project { Project }

with test_tabs

const on_opening = "0 Only iPhone checks identity on opening"
const after_next = "Only iPhone asks to confirm after “Next”"

fn carrying_on() -> BrowserTab {
  tab = open_with(cases.sign_in())
  record_exception(tab, "Agreed")
  tab.click("Carry on from here")
  tab
}

fn expect_signed_in(tab: BrowserTab) {
  expect differences(tab) == [on_opening, "4 {after_next}"] and tally(tab) == "1 0 1"
  expect bridges(tab) == ["iPhone: Look; Android: Sign in → Enter PIN"]
  expect tab.texts(css(".unchecked")) == [
    "Unchecked in iPhone, beyond a difference: “Sent”",
    "Unchecked in Android, beyond a difference: “PIN”",
  ]
}

test "a bridge can only be saved in step, and the walk then finds what lay beyond" {
  tab = carrying_on()
  expect tab.is_disabled("Save bridge") and tab.is_focused("New bridge")
  tab.click("Look on iPhone")
  expect tab.is_disabled("Save bridge")
    and tab.texts(css(".standing")) == [
      "These screens aren't in step. iPhone shows “Home” and Android shows “Welcome”, which offer different actions.",
    ]

  tab.click("Sign in on Android")
  expect tab.is_disabled("Save bridge")
    and tab.texts(css(".standing")) == [
      "These screens aren't in step. iPhone shows “Home”, an ordinary screen. Android shows “PIN”, an identity check.",
    ]

  tab.click("Enter PIN on Android")
  tab.click("Save bridge")
  expect_signed_in(tab)
  tab.reload()
  expect_signed_in(tab)

  tab.click("Save to a file")
  other = open_tab("/", browser: "laptop")
  open_file(other, tab.downloads()[0].text())
  expect_signed_in(other)
}

test "a phone's last tap can be taken back, and Cancel saves nothing" {
  tab = carrying_on()
  expect tab.is_disabled("Take back the last tap on iPhone")
  press_all(tab, ["Look", "Pay"], ["Sign in", "Enter PIN"])
  expect phones(tab) == "Amount | Home | Differ"
  tab.click("Take back the last tap on iPhone")
  expect phones(tab) == "Home | Home | Alike"
  expect tab.texts(css(".own-taps p")) == ["iPhone: Look", "Android: Sign in → Enter PIN"]
  tab.click("Cancel")
  expect phones(tab) == "Face ID | Welcome | Differ" and differences(tab) == [on_opening]
}

test "a skipped screen is passed over, and isn't one of the bridge's taps" {
  tab = open_tab("/")
  record_exception(tab, "Agreed")
  tab.click("Carry on from here")
  press_all(tab, ["Cancel", "Back"], ["Hide PIN", "Back", "Sign out", "Sign in"])
  expect phones(tab) == "Home | Overview | Alike"
  tab.click("Save bridge")
  expect bridges(tab) == ["iPhone: Cancel → Back; Android: Hide PIN → Back → Sign out → Sign in"]
}

test "in the example bank, Android stays put, and only a parting offers a bridge" {
  tab = open_tab("/")
  expect not tab.is_visible("Carry on from here")
  record_exception(tab, "Agreed")
  tab.click("Carry on from here")
  tab.click("Verify on iPhone")
  tab.click("Save bridge")
  expect bridges(tab) == ["iPhone: Verify; Android stays put"] and tab.is_visible("Example bank")
  expect differences(tab).size == 7 and differences(tab).has("4 Only Android offers “Copy PIN”")
  open_finding(tab, "Share receipt")
  record_exception(tab, "A trial")
  expect not tab.is_visible("Carry on from here")
}

test "the same bridge isn't saved twice, and saving or removing one is one step of Undo" {
  tab = open_project(cases.paid(Project { twins: cases.sign_in() }))
  expect differences(tab) == [on_opening, "7 {after_next}"]
  for _ in 0..2 {
    tab.click("Carry on from here")
    press_all(tab, ["Look"], ["Sign in", "Enter PIN"])
    tab.click("Save bridge")
    expect bridges(tab).size == 2 and differences(tab) == [on_opening, "4 {after_next}"]
  }

  expect tab.has_text(css(".toast"), "already has that bridge")
  tab.double_click("Remove bridge 1")
  expect_signed_in(tab)
  for left in [2, 1] {
    tab.click("Undo")
    expect bridges(tab).size == left
  }

  expect tab.is_disabled("Undo")
}

test "a new reason keeps the bridge, another decision removes it, and one Undo brings it back" {
  tab = open_project(cases.signed_in(cases.sign_in()))
  tab.click("Change the reason")
  tab.type("Why is it intended?", "Agreed again")
  tab.click("Record exception")
  expect_signed_in(tab)
  for decision in ["iPhone is correct", "Android is correct", "It's an intended exception"] {
    tab.click(decision)
    expect bridges(tab).is_empty() and differences(tab) == [on_opening]
    tab.click("Undo")
    expect_signed_in(tab)
  }
}

test "logging out leads to the same screens, but that difference has no bridge" {
  var twins = cases.sign_in()
  twins.left.link(1, "Log out", 0)
  twins.right.link(2, "Log out", 0)
  tab = open_project(cases.signed_in(twins))
  expect differences(tab)
    == [on_opening, "3 Only iPhone checks identity after “Log out”", "4 {after_next}"]
  open_finding(tab, "Log out")
  expect tally(tab) == "2 0 1"
  record_exception(tab, "Agreed")
  expect bridges(tab).is_empty()
}

test "taps that aren't saved go with their exception, and don't come back with it" {
  tab = carrying_on()
  tab.click("Look on iPhone")
  for step in ["Undo", "Redo"] {
    tab.click(step)
    expect phones(tab) == "Face ID | Welcome | Differ" and not tab.is_visible("Save bridge")
  }
}

test "taps that aren't saved are dropped when another tab deletes a screen that they stop on" {
  tab = carrying_on()
  press_all(tab, ["Look"], ["Sign in", "Enter PIN"])
  var other = cases.signed_in(cases.sign_in())
  other.twins.bridges.clear()
  other.twins.right.remove_screen(2)
  is_heard = each(true, false)
  tab.store(:local, "project", json.encode(other), is_heard: is_heard)
  if not is_heard { tab.click("Save bridge") }
  expect phones(tab) == "Face ID | Welcome | Differ" and not tab.is_visible("Save bridge")
  expect tab.stored(:local, "project") == json.encode(other)
}
