import json
import test_tabs { BrowserTab, css, in_row, open_tab }
import ../reading {
  bridges, excuse_card_and_loan, open_finding, open_project, open_screen, open_with, phones,
  record_exception, tally,
}
import ../rules/cases
import ../rules/example { example_twins }
import ../rules/outline { Entry, screen }
import ../rules/project { Project }
import ../rules/random_banks { slipped_bank }
import ../rules/team { app_of }
import ../rules/twins { Side }

with test_tabs

test "each change goes to the team whose app isn't correct" {
  tab = open_tab("/")
  tab.click("Change lists")
  expect tab.texts(css(".outlook")) == ["6 differences are still undecided. No changes are due."]
  tab.click("Differences")
  tab.click("iPhone is correct")
  open_finding(tab, "Share receipt")
  tab.click("Android is correct")
  tab.click("Change lists")
  expect tab.texts(css("[data-side=left] h3")) == ["Only Android offers “Share receipt”"]
  expect tab.texts(css("[data-side=left] .steps"))
    == ["Open the app → Unlock → Pay someone → Choose payee → Got it → Continue → Send"]
  expect tab.texts(css("[data-side=right] h3")) == ["Only iPhone checks identity after “Show PIN”"]
  expect tab.texts(css(".outlook")) == [
    "4 differences are still undecided. Once the changes below are shipped, 5 differences will remain, including 1 not seen so far.",
  ]

  tab.click(in_row("Only Android offers “Share receipt”", "Show on the phones"))
  expect phones(tab) == "Payment sent | On its way | Differ"
}

test "a team's list can be copied or downloaded, with its warnings and the exceptions" {
  tab = open_tab("/")
  tab.click("Android is correct")
  open_finding(tab, "Share receipt")
  record_exception(tab, "A trial")
  tab.click("Change lists")
  expect tab.is_visible("Weakens a safeguard") and tab.texts(css(".reason")) == ["A trial"]
  tab.click("Copy the iPhone list")
  expected = """
    # Changes for the iPhone team

    ## 1. Only iPhone checks identity after “Show PIN”

    iPhone shows “Passcode”, an identity check. Android shows “Card PIN”, an ordinary screen.

    To see it: Open the app → Unlock → Cards → Show PIN

    - [ ] On “Your card”, make “Show PIN” lead to “Your PIN” instead of “Passcode”.
    - [ ] Remove “Passcode”, which is no longer reached.

    **This weakens a safeguard.**

    ## Intended exceptions, to leave as they are

    - Only Android offers “Share receipt”
      - It's on “On its way” in Android, and nothing on “Payment sent” in iPhone is paired with it.
      - To see it: Open the app → Unlock → Pay someone → Choose payee → Got it → Continue → Send
      - Reason: A trial

    """
  expect tab.copied() == expected
  tab.click("Download the iPhone list")
  expect tab.downloads().map(it => it.name) == ["iPhone changes.md"]
  expect tab.downloads()[0].text() == expected
}

test "a double click ships one change" {
  tab = open_tab("/")
  tab.click("iPhone is correct")
  tab.click("Next undecided")
  tab.click("iPhone is correct")
  tab.click("Change lists")
  tab.double_click(in_row("Only iPhone checks identity after “Show PIN”", "Mark as shipped"))
  expect tab.count(css("article")) == 1
}

test "shipping every change uncovers one more difference, and then the flows are equivalent" {
  tab = open_tab("/")
  for number in 1..=6 {
    tab.click("iPhone is correct")
    tab.click(if number < 6 { "Next undecided" } else { "See the change lists" })
  }

  for headline in tab.texts(css("h3")) { tab.click(in_row(headline, "Mark as shipped")) }
  tab.click("Differences")
  expect tab.texts(css(".headline")) == ["Only Android offers “Copy PIN”"]
  tab.click("iPhone is correct")
  tab.click("See the change lists")
  expect tab.is_visible("Once the changes below are shipped, the flows will be equivalent.")
  tab.click("Mark as shipped")
  tab.click("Differences")
  expect tab.is_visible("The flows are equivalent")
  expect tab.texts(css(".checked"))
    == ["Every reachable pair of screens was checked, 12 pairs in all, and none differs."]
  expect tab.texts(css(".left-out li")) == ["Scam tips Skipped", "What's new Skipped"]
}

test "a change that can't be worked out says so, has no edits and can't be shipped" {
  tab = open_with(cases.wrong_list())
  tab.click("iPhone is correct")
  expect tab.texts(css(".choice .note")) == ["The page can't work out this change."]
  expect tally(tab) == "0 1 0"
  tab.click("Change lists")
  expect tab.texts(css("article p")) == [
    "Open the app → Loans → Open → Back → Open",
    "iPhone shows “Loan” and Android shows “Card”, which offer different actions.",
    "The page can't work out this change.",
  ]

  expect tab.count(css("article li")) == 0 and not tab.is_visible("Mark as shipped")
  expect tab.is_visible("Once the changes below are shipped, 1 difference will remain.")
  tab.click("Copy the Android list")
  expected = """
    # Changes for the Android team

    ## 1. “Open” leads to different screens

    iPhone shows “Loan” and Android shows “Card”, which offer different actions.

    To see it: Open the app → Loans → Open → Back → Open

    The page can't work out this change.

    """
  expect tab.copied() == expected
  tab.click("Download the Android list")
  expect tab.downloads()[0].text() == expected
}

test "a change that can't be worked out still has its warning, wherever it's shown" {
  var twins = cases.missing_purpose()
  twins.left.set_kind(3, :ordinary)
  tab = open_with(twins)
  expect tab.texts(css(".choice[data-side=left] .caution"))
    == ["This weakens a safeguard in Android."]
  tab.click("iPhone is correct")
  tab.click("Change lists")
  expect tab.texts(css(".note")) == ["The page can't work out this change."]
  expect tab.is_visible("Weakens a safeguard")
  tab.click("Copy the Android list")
  expect tab.copied() is some(text) and text.ends_with("**This weakens a safeguard.**\n")
}

fn follow_iphone_twice(tab: BrowserTab) {
  for label in [
    "iPhone is correct",
    "Next undecided",
    "iPhone is correct",
    "See the change lists",
  ] {
    tab.click(label)
  }
}

test "a list adds a screen once, and its last item can be shipped first" {
  tab = open_with(cases.missing_passcode())
  follow_iphone_twice(tab)
  add = "Add an identity check, “Passcode”, where “Verify” leads to “PIN”."
  show = "On “Home”, make “Show PIN” lead to “Passcode” instead of “PIN”."
  quick = "On “Home”, make “Quick PIN” lead to “Passcode” instead of “PIN”."
  expect tab.texts(css("article li")) == [add, show, quick]
  expect tab.is_visible("Once the changes below are shipped, the flows will be equivalent.")
  tab.click(in_row("Only iPhone checks identity after “Quick PIN”", "Mark as shipped"))
  expect tab.texts(css("article li")) == [show]
  tab.click("Mark as shipped")
  expect tab.is_visible("The flows are equivalent, so neither team has anything to do.")
}

test "a choice shows the edits that the list has" {
  tab = open_with(cases.swapped_links())
  for label in ["iPhone is correct", "Next undecided", "iPhone is correct"] { tab.click(label) }
  expect tab.texts(css(".edits li")) == ["On “Home”, make “Help” lead to “Help” instead of “Card”."]
}

test "an item that another one takes care of says so, and can be shipped in its place" {
  var twins = cases.missing_passcode()
  twins.right = twins.left
  twins.right.rename("Android")
  twins.right.set_kind(1, :ordinary)
  tab = open_with(twins)
  follow_iphone_twice(tab)
  expect tab.texts(css("article li")) == ["Make “Passcode” an identity check."]
  expect tab.texts(css(".note")) == ["The other changes in this list take care of this."]
  tab.click(in_row("Only iPhone checks identity after “Quick PIN”", "Mark as shipped"))
  expect tab.is_visible("The flows are equivalent, so neither team has anything to do.")
}

test "an item that's taken care of, but can't be worked out by itself, can't be shipped" {
  // Android goes round in a circle where iPhone has three steps.
  tab = open_with(
    cases.apps(
      [
        screen("Home", [("Next", "Amount"), ("Help", "Home"), ("Share", "Home")]),
        screen("Amount", [("Next", "Done"), ("Help", "Home"), ("Back", "Home")]),
        screen("Done", [("Back", "Done")]),
      ],
      [screen("Home", [("Next", "Home"), ("Help", "Home")])],
    )
  )

  for difference in ["“Back”", "leads to different screens"] {
    open_finding(tab, difference)
    tab.click("iPhone is correct")
  }

  tab.click("Change lists")
  expect tab.texts(css(".note")) == ["The other changes in this list take care of this."]
  expect tab.count(css("button", text: "Mark as shipped")) == 1
}

test "a change that drops an identity check further on, or goes round it, warns before the pick and in the list" {
  for can_edit_payee in [false, true] {
    tab = open_with(cases.unchecked_payee(can_edit_payee))
    expect tab.texts(css(".choice[data-side=right] .caution"))
      == ["This weakens a safeguard in iPhone."]
    expect tab.count(css(".caution")) == 1
    tab.click("Android is correct")
    tab.click("Change lists")
    removal = "Remove “Text code”, which is no longer reached."
    expect tab.texts(css("article li")).has(removal) == not can_edit_payee
    expect tab.is_visible("Weakens a safeguard")
    tab.click("Copy the iPhone list")
    expect tab.copied() is some(text) and text.contains("**This weakens a safeguard.**")
    tab.close()
  }
}

test "a step that's only added before a confirmation has no warning" {
  tab = open_with(cases.missing_reference())
  expect tab.count(css(".caution")) == 0
  tab.click("iPhone is correct")
  tab.click("Change lists")
  expect tab.texts(css("article li")) == [
    "Add an ordinary screen, “Reference”, where “Next” leads to “Review” and “Back” leads to “Amount”.",
    "On “Amount”, make “Next” lead to “Reference” instead of “Review”.",
  ]

  expect not tab.is_visible("Weakens a safeguard")
}

test "an item isn't shipped if the screens have changed in another tab since it was drawn" {
  var twins = cases.apps(
    [screen("Home", [("Stay", "Home"), ("Pay again", "Review"), ("Pay", "Review")])]
      + cases.ending(),
    [screen("Home", [("Stay", "Home")])],
  )

  tab = open_with(twins)
  tab.click("Android is correct")
  tab.click("Change lists")
  expect tab.texts(css("article li")) == ["On “Home”, remove “Pay again”."]
  expect not tab.is_visible("Weakens a safeguard")

  // This tab is asleep while the other way to "Review" goes, so the item would now remove it.
  twins.left.remove_action(0, "Pay")
  tab.store(:local, "project", json.encode(cases.following(twins, :right)), is_heard: false)
  tab.click("Mark as shipped")
  expect tab.texts(css("article li")).has("Remove “Review”, which is no longer reached.")
  expect tab.is_visible("Weakens a safeguard")
  expect tab.is_visible("Nothing was shipped, since the project has changed in another tab.")

  tab.click("Mark as shipped")
  expect tab.is_visible("The flows are equivalent, so neither team has anything to do.")
}

test "an item says so if shipping it out of its turn would make another change than it lists" {
  others = [screen("Card", [("Show PIN", "Code")]), screen("PIN", [("Hide", "Home")])]
  tab = open_with(
    cases.apps(
      [
        screen("Home", [("Cards", "Card"), ("Quick PIN", "Code")]),
        screen("Code", [("Verify", "PIN")], kind: :identity),
      ] + others,
      [screen("Home", [("Cards", "Card")]), screen("Code", [("Verify", "PIN")])] + others,
    )
  )

  follow_iphone_twice(tab)
  expect tab.texts(css("article > ul > li"))[2..] == [
    "On “Card”, make “Show PIN” lead to “Code 2” instead of “Code”.",
    "Remove “Code”, which is no longer reached.",
  ]

  expect tab.texts(css(".if-first li")) == ["Make “Code” an identity check."]
  tab.click(in_row("Only iPhone checks identity after “Show PIN”", "Mark as shipped"))
  tab.click("Screens")
  expect tab.is_visible("Code in Android") and not tab.is_visible("Code 2 in Android")
}

test "whichever item of a bank's list is shipped first, the page has said what it would do" {
  team = each(Side.left, Side.right)
  project = cases.following(slipped_bank(each(1, 271, 358, 790)).project().twins, team.other())
  tab = open_tab("/")
  tab.store(:local, "project", json.encode(project))
  tab.click("Change lists")
  (before, said) = (app_of(project.twins.flow(team)), tab.texts(css("article li")))
  for i in 0..tab.count(css("article")) {
    button = css("article:nth-of-type({i + 1}) .row button")
    if tab.count(button) == 0 { continue }
    tab.click(button)
    saved = json.decode<Project>(tab.stored(:local, "project") else "")
    for title, now in app_of(saved.twins.flow(team)).screens {
      was = before.screens.get(title) else {
        expect said.any(it => it.starts_with("Add {now.kind.phrase}, “{title}”"))
        continue
      }

      expect now.kind == was.kind or said.has("Make “{title}” {now.kind.phrase}.")
      for action, to in now.actions {
        expect was.actions.get(action) == to
          or said.has("On “{title}”, add “{action}”, leading to “{to}”.")
          or said.any(it => it.starts_with("On “{title}”, make “{action}” lead to “{to}”"))
      }
    }

    tab.click("Undo")
  }
}

test "a team's headlines use its own name for a tap, and the other tabs' stay" {
  tab = open_with(cases.back_and_up())
  follow_iphone_twice(tab)
  (back, up) = ("“Back” leads to different screens", "“Up” leads to different screens")
  expect tab.texts(css("[data-side=right] h3")) == [up, up]
  expect tab.texts(css("article li")) == [
    "On “Card”, make “Up” lead to “Cards” instead of “Home”.",
    "On “Loan”, make “Up” lead to “Loans” instead of “Home”.",
  ]

  tab.click("Copy the Android list")
  expect (tab.copied() else "").lines().filter(it => it.starts_with("## "))
    == ["## 1. {up}", "## 2. {up}"]
  tab.click("Differences")
  expect tab.texts(css(".headline")) == [back, back] and tab.texts(css(".decision h2")) == [back]
}

test "a headline about the other app's safeguard uses the team's name for the tap, but one about its extra action doesn't" {
  tab = open_project(cases.following(example_twins(), :right))
  tab.click("Change lists")
  expect tab.texts(css("[data-side=left] h3"))[1..4] == [
    "Only Android asks to confirm after “Freeze”",
    "Only iPhone offers “Resend code”",
    "Only Android offers “Send again”",
  ]
}

test "two exceptions with one headline each say what the apps show" {
  tab = open_with(cases.back_and_up())
  excuse_card_and_loan(tab)
  tab.click("Change lists")
  expect tab.texts(css(".exceptions :is(h3, p)")) == [
    "“Back” leads to different screens",
    "iPhone shows “Cards” and Android shows “Home”, which offer different actions.",
    "Cards are being redone",
    "“Back” leads to different screens",
    "iPhone shows “Loans” and Android shows “Home”, which offer different actions.",
    "Loans are closing",
  ]
}

test "a team with only exceptions can copy and download them, each with its own route" {
  (team, tap) = each(("iPhone", "Back"), ("Android", "Up"))
  tab = open_with(cases.back_and_up())
  tab.click("Change lists")
  expect not tab.is_visible("Copy the {team} list")
  tab.click("Differences")
  excuse_card_and_loan(tab)
  tab.click("Change lists")
  tab.click("Copy the {team} list")
  expected = """
    # Changes for the {team} team

    Nothing to change.

    ## Intended exceptions, to leave as they are

    - “{tap}” leads to different screens
      - iPhone shows “Cards” and Android shows “Home”, which offer different actions.
      - To see it: Open the app → Cards → Open → {tap}
      - Reason: Cards are being redone
    - “{tap}” leads to different screens
      - iPhone shows “Loans” and Android shows “Home”, which offer different actions.
      - To see it: Open the app → Loans → Apply → {tap}
      - Reason: Loans are closing

    """
  expect tab.copied() == expected
  tab.click("Download the {team} list")
  expect tab.downloads()[0].text() == expected
}

test "a reason of two lines is copied as one" {
  var twins = cases.apps(cases.paying(), cases.paying())
  twins.right.add_action(1, "Help", "Home")
  tab = open_with(twins)
  open_finding(tab, "Only Android offers “Help”")
  record_exception(tab, "Agreed in May.\nReview in June.")
  tab.click("Change lists")
  for team in ["iPhone", "Android"] {
    tab.click("Copy the {team} list")
    expect tab.copied() is some(text)
      and text.contains("\nNothing to change.\n")
      and text.ends_with("\n  - Reason: Agreed in May. Review in June.\n")
  }
}

test "a change beyond a bridge has the team's own route, and is forecast and shipped as usual" {
  tab = open_project(cases.signed_in(cases.sign_in()))
  open_finding(tab, "asks to confirm")
  tab.click("iPhone is correct")
  tab.click("Change lists")
  expect tab.texts(css(".team .steps")) == ["Open the app → Sign in → Enter PIN → Pay → Next"]
  expect tab.texts(css(".team li")) == [
    "Add a confirmation, “Review”, where “Send” leads to “Sent” and “Edit” leads to “Amount”.",
    "On “Amount”, make “Next” lead to “Review” instead of “Sent”.",
  ]

  expect tab.is_visible("Once the changes below are shipped, 1 difference will remain.")
  expect bridges(tab) == ["iPhone: Look; Android: Sign in → Enter PIN"]
  tab.click("Mark as shipped")
  tab.click("Differences")
  expect tab.is_visible("Not equivalent, but every difference found is intended")
  expect tab.texts(css(".unchecked")) == ["Unchecked in Android, beyond a difference: “PIN”"]
}

test "a team's route follows a rename on a bridge" {
  tab = open_project(cases.signed_in(cases.sign_in()))
  open_finding(tab, "asks to confirm")
  tab.click("iPhone is correct")
  open_screen(tab, "PIN in Android")
  tab.type("Name of Enter PIN", "Submit")
  tab.press("enter")
  tab.click("Change lists")
  expect tab.texts(css(".team .steps")) == ["Open the app → Sign in → Submit → Pay → Next"]
}

test "each list gives an exception's working bridges, with their cautions" {
  var project = cases.paid(cases.signed_in(cases.sign_in()))
  project = cases.bridged(project, 0, ["Look", "Pay"], ["Sign in"])
  tab = open_project(project)
  tab.click("Change lists")
  caution = "On this bridge, iPhone passes more confirmations than Android: “Review”."
  expect bridges(tab).size == 2 and tab.texts(css(".bridge .caution-text")) == [caution]
  for team in ["iPhone", "Android"] {
    tab.click("Copy the {team} list")
    expect (tab.copied() else "").cut_text("  - Reason: Agreed\n").1 == """
        - Bridge back into step. iPhone: Look. Android: Sign in → Enter PIN.
        - Bridge back into step. iPhone: Look → Pay → Next → Send. Android: Sign in → Enter PIN → Pay → Next.
          - **Caution:** {caution}

      """
  }
}

test "a change that would break a bridge isn't worked out, until the bridge is removed" {
  others: List<Entry> = [screen("Card", [("Freeze", "Card"), ("Back", "Home")])]
  twins = cases.apps(
    [
      screen("Home", [("Cards", "Card"), ("Wallet", "Wallet")]),
      screen("Wallet", [("Add", "Wallet"), ("Close", "Home")]),
    ] + others,
    [
      screen("Home", [("Cards", "Wallet"), ("Wallet", "Wallet")]),
      screen("Wallet", [("Add", "Wallet"), ("Close", "Home"), ("Open card", "Card")]),
    ] + others,
  )

  tab = open_project(cases.bridged(Project { twins }, 0, [], ["Open card"]))
  open_finding(tab, "Only Android offers “Open card”")
  tab.click("iPhone is correct")
  tab.click("Change lists")
  expect tab.texts(css(".note")) == ["The page can't work out this change."]
  expect not tab.is_visible("Mark as shipped")
  tab.click(in_row("“Cards” leads to different screens", "Show on the phones"))
  tab.click("Remove bridge 1")
  tab.click("Change lists")
  expect tab.texts(css(".team li"))
    == ["On “Wallet”, remove “Open card”.", "Remove “Card”, which is no longer reached."]
}
