import test_tabs { css, open_tab }

with test_tabs

test "the first visit shows the example's shortest difference" {
  tab = open_tab("/")
  expect tab.is_visible("The apps differ after 3 taps")
  expect tab.texts(css(".finding .length b")) == ["3", "3", "4", "4", "5", "5"]
  expect tab.texts(css(".phone h3")) == ["Passcode", "Card PIN"]
  expect tab.texts(css(".match")) == ["Differ"]
}

test "an action that only one app has is marked on its phone" {
  tab = open_tab("/")
  tab.click(css(".finding", showing: "Share receipt"))
  expect tab.texts(css(".phone h3")) == ["Payment sent", "On its way"]
  expect tab.attribute(css(".action.unmatched"), "aria-label") == "Share receipt on Android"
}
