// What page tests read from the page, and steps that several of them take.
import json
import test_tabs { BrowserTab, css, open_tab }
import ./rules/project { Project }
import ./rules/twins { Twins }

pub fn open_with(twins: Twins) -> BrowserTab { open_project(Project { twins }) }

pub fn open_project(project: Project) -> BrowserTab {
  tab = open_tab("/")
  tab.store(:local, "project", json.encode(project))
  tab.reload()
  tab
}

// Gives the page a file, as "Open a file" would.
pub fn open_file(tab: BrowserTab, text: Str) {
  tab.add_file("flows.json", "application/json", text.bytes)
  tab.type(css("input[type=file]"), "flows.json")
}

// The titles on the two phones, and what the sign between them says.
pub fn phones(tab: BrowserTab) -> Text {
  (tab.texts(css(".phone h3")) + tab.texts(css(".match"))).join(" | ")
}

pub fn open_finding(tab: BrowserTab, words: Str) { tab.click(css(".finding", showing: words)) }

pub const skip_it = "Purely informational, so skip it"

// Opens a screen's form, by a `place` such as "Home in iPhone". It comes by way of another tab,
// since a click would close a form that's open already.
pub fn open_screen(tab: BrowserTab, place: Str) {
  for label in ["Differences", "Screens", place] { tab.click(label) }
}

// The open screen's actions, and where each leads.
pub fn ways(tab: BrowserTab) -> List<Text> { tab.texts(css(".open .way")) }

// Types in one field of a screen's form, and leaves that for the Differences tab.
pub fn edit_screen(tab: BrowserTab, place: Str, field: Str, text: Str) {
  open_screen(tab, place)
  tab.type(field, text)
  tab.click("Differences")
}

// How many differences are undecided, to change and intended.
pub fn tally(tab: BrowserTab) -> Text { tab.texts(css(".tally dd")).join(" ") }

pub fn record_exception(tab: BrowserTab, reason: Str) {
  tab.click("It's an intended exception")
  tab.type("Why is it intended?", reason)
  tab.click("Record exception")
}

// Records the two differences of `cases.back_and_up` as exceptions, each with its own reason.
pub fn excuse_card_and_loan(tab: BrowserTab) {
  record_exception(tab, "Cards are being redone")
  tab.click("Next undecided")
  record_exception(tab, "Loans are closing")
}

// Each listed difference, after its number of taps.
pub fn differences(tab: BrowserTab) -> List<Text> {
  tab.texts(css(".finding .length b, .finding .headline")).chunks(2).map(it => it.join(" "))
}

// Both apps' taps on each bridge that's listed.
pub fn bridges(tab: BrowserTab) -> List<Text> {
  tab.texts(css(".bridge .app-name")).chunks(2).map(it => it.join("; "))
}

pub fn press_all(tab: BrowserTab, iphone: [Text], android: [Text]) {
  for action in iphone { tab.click("{action} on iPhone") }
  for action in android { tab.click("{action} on Android") }
}
