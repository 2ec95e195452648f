import test_tabs { BrowserTab, css, open_tab }
import ../reading { open_screen, phones, skip_it, ways }

with test_tabs

fn headlines(tab: BrowserTab) -> List<Text> {
  tab.click("Differences")
  tab.texts(css(".headline"))
}

test "a notice that's no longer skipped becomes a difference" {
  tab = open_tab("/")
  open_screen(tab, "What's new in Android")
  tab.click(skip_it)
  expect headlines(tab) == ["“Unlock” leads to different screens"]
  expect tab.is_visible("The apps differ after 1 tap")
    and phones(tab) == "Home | What's new | Differ"
}

test "a notice that's made a confirmation stops being skipped, and can't be ticked again" {
  tab = open_tab("/")
  open_screen(tab, "Scam tips in iPhone")
  expect tab.is_checked(skip_it) and not tab.is_disabled(skip_it)
  tab.type("Kind", "Confirmation")
  expect not tab.is_checked(skip_it) and tab.is_disabled(skip_it)
  expect headlines(tab).has("Only iPhone asks to confirm after “Choose payee”")
}

test "a safeguard that's passed off as a notice gets a caution" {
  tab = open_tab("/")
  open_screen(tab, "Face check in iPhone")
  tab.type("Kind", "Ordinary")
  tab.click(skip_it)
  expect tab.has_text(css(".caution"), "sounds like a confirmation or an identity check")
}

test "sending an action somewhere else mends a difference" {
  tab = open_tab("/")
  open_screen(tab, "Check and send in Android")
  tab.type("Where Cancel leads", "Overview")
  expect ways(tab) == ["Confirm → On its way", "Edit → How much?", "Cancel → Overview"]
  expect headlines(tab).size == 5
}

test "a new action can lead to a new screen, but can't repeat a name" {
  tab = open_tab("/")
  open_screen(tab, "Your PIN in iPhone")
  tab.type("New action", "hide pin")
  tab.type("Where it leads", "New PIN")
  expect tab.is_disabled("Add action") and tab.is_visible("This screen already has that action.")
  tab.type("New action", " Change PIN ")
  expect tab.is_visible("This also adds the screen “New PIN”.")
  tab.click("Add action")
  expect ways(tab) == ["Hide PIN → Your card", "Change PIN → New PIN"]
  expect tab.texts(css(".count")) == ["14 screens", "14 screens"] and tab.is_focused("New action")
  tab.click("Remove Hide PIN")
  expect ways(tab) == ["Change PIN → New PIN"] and tab.value("Name of Change PIN") == "Change PIN"
}

test "a blank or repeated name is put back, and Undo reaches the field" {
  tab = open_tab("/")
  open_screen(tab, "Amount in iPhone")
  for typed in ["  ", "home"] {
    tab.type("Title", typed)
    tab.press("enter")
    expect tab.value("Title") == "Amount" and tab.count(css("[role=alert].danger")) == 1
  }

  tab.type("Name of Back", "Go back")
  tab.press("enter")
  expect ways(tab) == ["Continue → Review payment", "Go back → Payees"]
  tab.click("Undo")
  expect tab.value("Name of Back") == "Back"
}

test "a title that's typed and then left is saved" {
  tab = open_tab("/")
  open_screen(tab, "Passcode in iPhone")
  tab.type("Title", "Six digits")
  tab.click("Differences")
  expect phones(tab) == "Six digits | Card PIN | Differ"
}

test "a new screen is unreachable until the app opens on it, and can be deleted" {
  tab = open_tab("/")
  open_screen(tab, "Home in iPhone")
  tab.type("New screen in iPhone", "home")
  expect tab.is_disabled("Add screen to iPhone")
  tab.type("New screen in iPhone", "Welcome")
  tab.press("enter")
  expect tab.count(css(".caution")) == 1
  tab.click("Open the app here")
  expect tab.count(css(".caution")) == 13
  tab.click("Undo")
  tab.click("Delete screen")
  expect tab.count(css(".caution")) == 0 and tab.texts(css(".count"))[0] == "13 screens"
}

test "deleting a screen that the phones were partway to leaves them on a real route" {
  tab = open_tab("/")
  tab.click("Step back")
  open_screen(tab, "Your card in iPhone")
  tab.click("Delete screen")
  expect headlines(tab)[0] == "Only Android offers “Wallet”"
  expect phones(tab) == "Home | Overview | Differ"
}

test "an app can be renamed, but not to the other's name" {
  tab = open_tab("/")
  open_screen(tab, "Home in iPhone")
  tab.type("Name of the first app", "android")
  tab.press("enter")
  expect tab.is_visible("“android” is already in use.")
  tab.type("Name of the first app", "iPad")
  tab.press("enter")
  expect headlines(tab)[0] == "Only iPad checks identity after “Show PIN”"
}
