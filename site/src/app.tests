import test_tabs { css, open_tab, wait }
import ./reading { open_finding, open_project, open_with, phones, press_all }
import ./rules/cases { ring }
import ./rules/flow { Flow }
import ./rules/outline { outline, screen }
import ./rules/twins { Twins }

with test_tabs

test "the first visit shows the example's shortest difference" {
  tab = open_tab("/")
  expect tab.is_visible("The apps differ after 3 taps")
  expect tab.texts(css(".finding .length b")) == ["3", "3", "4", "4", "5", "5"]
  expect tab.texts(css(".phone h3")) == ["Passcode", "Card PIN"]
  expect tab.texts(css(".match")) == ["Differ"]
}

test "the example in README.md runs as it's shown" {
  headline = "Only iPhone checks identity after “Show PIN”"
  tab = open_tab("/")
  open_finding(tab, headline)
  tab.click("Replay route")
  expect phones(tab) == "Face check | Fingerprint | Alike"
  wait(5s)
  expect phones(tab) == "Passcode | Card PIN | Differ"
  tab.click("iPhone is correct")
  expect tab.texts(css(".choice[data-side=right] .caution"))
    == ["This weakens a safeguard in iPhone."]
  tab.click("Change lists")
  expect tab.texts(css("[data-side=right] :is(h3, .steps, li)")) == [
    headline,
    "Open the app → Sign in → Not now → Wallet → Show PIN",
    "Add an identity check, “Passcode”, where “Verify” leads to “Card PIN” and “Cancel” leads to “Wallet”.",
    "On “Wallet”, make “Show PIN” lead to “Passcode” instead of “Card PIN”.",
  ]

  tab.click("Mark as shipped")
  tab.click("Differences")
  headlines = tab.texts(css(".headline"))
  expect headlines.has("Only Android offers “Copy PIN”") and not headlines.has(headline)
}

test "an action that only one app has is marked on its phone" {
  tab = open_tab("/")
  tab.click(css(".finding", showing: "Share receipt"))
  expect tab.texts(css(".phone h3")) == ["Payment sent", "On its way"]
  expect tab.attribute(css(".action.unmatched"), "aria-label") == "Share receipt on Android"
}

test "the verdict that the flows are equivalent adds that titles aren't compared" {
  tab = open_with(cases.skipped_passcode())
  for label in ["Change lists", "Differences"] {
    tab.click(label)
    expect tab.is_visible("Titles aren't compared.")
  }

  tab.click("Open Enter passcode in iPhone")
  tab.type("Kind", "Identity check")
  for label in ["Change lists", "Differences"] {
    tab.click(label)
    expect not tab.is_visible("Titles aren't compared.")
  }
}

test "the verdict waits for every pair, however many there are" {
  tab = open_with(Twins { left: ring("iPhone", 100), right: ring("Android", 101) })
  expect tab.texts(css(".checked"))
    == ["Every reachable pair of screens was checked, 10,100 pairs in all, and none differs."]
  expect tab.count(css(".pair")) == 300 and tab.has_text(css(".walk"), "Only the nearest 300")
}

// A tree of menus, in which each screen has three below it and a way back.
fn menus(name: Str, size: Int) -> Flow {
  outline(name, List.filled_by(size, i => {
    below = [3 * i + 1, 3 * i + 2, 3 * i + 3].filter(child => child < size)
    screen(
      "Menu {i}",
      below.map(child => ("Item {child}", "Menu {child}")) + [("Back", "Menu {max(i - 1, 0) / 3}")],
    )
  }))
}

test "a difference deep in two large apps is found and mended" {
  var twins = Twins { left: menus("iPhone", 250), right: menus("Android", 250) }
  twins.left.set_kind(249, :confirmation)
  tab = open_with(twins)
  expect tab.texts(css(".stop")) == ["Open", "Item 2", "Item 8", "Item 27", "Item 82", "Item 249"]
  expect phones(tab) == "Menu 249 | Menu 249 | Differ"
  tab.click("iPhone is correct")
  expect tab.texts(css(".edits li")) == ["Make “Menu 249” a confirmation."]
}

test "no tab is wider than a phone" {
  tab = open_tab("/")
  tab.click("iPhone is correct")
  tab.resize(360, 740)
  for name in ["Screens", "Action names", "Differences", "Change lists"] {
    tab.click(name)
    expect not tab.overflows_horizontally(css("html"))
  }
}

test "the page survives random use" {
  set_time_limit(120s)
  tab = open_tab("/")
  for name in ["Differences", "Screens", "Action names", "Change lists"] {
    tab.reload()
    tab.click(name)
    tab.run_random_steps(30)
  }
}

test "with bridges, the page fits a phone and survives random use" {
  set_time_limit(120s)
  tab = open_project(cases.paid(cases.signed_in(cases.sign_in())))
  tab.resize(360, 740)
  tab.click("Carry on from here")
  press_all(tab, ["Look", "Pay", "Next", "Send"], ["Sign in"])
  for name in ["Change lists", "Differences"] {
    tab.click(name)
    expect not tab.overflows_horizontally(css("html"))
  }

  tab.run_random_steps(30)
}

test "the help explains bridges" {
  tab = open_tab("/")
  tab.click("How it works")
  expect tab.has_text(css("dialog[open]"), "save those taps as a bridge")
}

test "the help explains a notice's way back" {
  tab = open_tab("/")
  tab.click("How it works")
  expect tab.has_text(css("dialog[open]"), "pick one as its way back")
  expect tab.has_text(css("dialog[open]"), "that a customer must come through first")
}
