import json
import test_tabs { BrowserTab, css, open_tab }
import ../reading {
  bridges, differences, edit_screen, open_finding, open_project, open_screen, press_all,
  record_exception,
}
import ../rules/cases
import ../rules/project { Project }
import ../rules/random_banks { project_with_bridges }

with test_tabs

fn beside(tab: BrowserTab) -> List<Text> { tab.texts(css(".bridge-caution .caution-text")) }

// The same cautions are beside the forecast and the verdict, and with the bridge.
fn expect_cautions(tab: BrowserTab, expected: [Text]) {
  for label in ["Change lists", "Differences"] {
    tab.click(label)
    expect beside(tab) == expected
  }

  expect tab.texts(css(".bridge .caution-text")) == expected
}

const about_review = "On this bridge, iPhone passes more confirmations than Android: “Review”."

test "a bridge past a confirmation has a caution before it's saved, even if no route takes it" {
  tab = open_project(Project { twins: cases.sign_in() })
  record_exception(tab, "Agreed")
  tab.click("Carry on from here")
  press_all(tab, ["Look", "Pay", "Next", "Send"], ["Sign in", "Enter PIN", "Pay", "Next"])
  expect tab.texts(css(".caution-text")) == [about_review]
  tab.click("Save bridge")
  expect_cautions(tab, [about_review])
  expect tab.texts(css(".bridge-caution small")) == [
    "Only iPhone checks identity on opening. iPhone: Look → Pay → Next → Send. Android: Sign in → Enter PIN → Pay → Next.",
  ]

  tab.click("Carry on from here")
  press_all(tab, ["Look"], ["Sign in", "Enter PIN"])
  expect tab.count(css(".maker .caution-text")) == 0
  tab.click("Save bridge")
  expect_cautions(tab, [about_review])
}

test "a bridge past the example's passcode has a caution, which leads to that bridge" {
  tab = open_tab("/")
  record_exception(tab, "Agreed")
  tab.click("Carry on from here")
  tab.click("Verify on iPhone")
  tab.click("Save bridge")
  expect_cautions(tab, [
    "On this bridge, iPhone passes more identity checks than Android: “Passcode”.",
  ])
  open_finding(tab, "Share receipt")
  tab.click("Change lists")
  tab.click("Show the bridge")
  expect bridges(tab) == ["iPhone: Verify; Android stays put"]
}

test "a bridge is broken while a tap stops elsewhere, and works again once that's put back" {
  tab = open_project(cases.signed_in(cases.sign_in()))
  edit_screen(tab, "PIN in Android", "Where Enter PIN leads", "Amount")
  expect_cautions(tab, [
    "This bridge is broken, and isn't crossed. “Enter PIN” in Android no longer stops on “Home”.",
  ])

  expect differences(tab).size == 1 and bridges(tab).size == 1
  edit_screen(tab, "PIN in Android", "Where Enter PIN leads", "Home")
  expect_cautions(tab, [])
  expect differences(tab).size == 2
}

test "a bridge works through a rename or a new notice, with no caution" {
  var project = cases.signed_in(cases.sign_in())
  tip = project.twins.right.add_screen("Tip")
  project.twins.right.link(tip, "OK", 2)
  project.twins.right.set_skippable(tip, true)
  project.twins.right.link(1, "Enter PIN", tip)
  tab = open_project(project)
  edit_screen(tab, "PIN in Android", "Name of Enter PIN", "Submit")
  expect_cautions(tab, [])
  expect bridges(tab) == ["iPhone: Look; Android: Sign in → Submit"]
  expect differences(tab).last() == "4 Only iPhone asks to confirm after “Next”"
}

test "a broken bridge's caution says if a screen has gone, or if it ends out of step" {
  var project = cases.signed_in(cases.sign_in())
  is_deleted = each(true, false)
  if is_deleted {
    project.twins.right.remove_screen(1)
  } else {
    project.twins.right.set_kind(2, :error)
  }

  why = if is_deleted {
    "“Sign in” in Android stopped on a screen that has been deleted."
  } else {
    "It no longer ends in step."
  }

  expect_cautions(open_project(project), ["This bridge is broken, and isn't crossed. {why}"])
}

test "a bridge whose exception isn't found has no caution, until it's found again" {
  tab = open_project(cases.paid(Project { twins: cases.sign_in() }))
  open_screen(tab, "Welcome in Android")
  tab.type("Kind", "Error")
  expect_cautions(tab, [])
  tab.click("Undo")
  expect_cautions(tab, [about_review])
}

test "the forecast has the caution of a bridge that's only crossed once the changes are shipped" {
  var project = cases.bridged(Project { twins: cases.missing_passcode() }, 1, ["Verify"], [])
  project.twins.left.link(0, "Show PIN", 0)
  project.twins.right.link(0, "Show PIN", 0)
  menu = project.twins.right.add_screen("Offer", kind: :error)
  project.twins.right.link(menu, "Close", 0)
  project.twins.right.open_on(menu)
  tab = open_project(project)
  tab.click("iPhone is correct")
  expect beside(tab).is_empty()
  tab.click("Change lists")
  expect beside(tab) == [
    "Once the changes are shipped: On this bridge, iPhone passes more identity checks than Android: “Passcode”.",
  ]
}

// One of this project's bridges is broken already. Either list by itself leaves the others working.
test "the forecast has the caution of a bridge that the two teams' lists only break together" {
  tab = open_project(project_with_bridges(8118))
  expect beside(tab).count(it => it.contains("broken")) == 1
  tab.click("Change lists")
  expect beside(tab).count(it => it.contains("broken")) == 2
  expect beside(tab).has(
    "Once the changes are shipped: This bridge is broken, and isn't crossed. It no longer ends in step."
  )
}

test "the cautions keep up when another tab deletes a screen that they name" {
  var project = cases.paid(Project { twins: cases.sign_in() })
  tab = open_project(project)
  tab.click(each("Differences", "Change lists"))
  project.twins.left.remove_screen(3)
  tab.store(:local, "project", json.encode(project))
  expect beside(tab) == [
    "This bridge is broken, and isn't crossed. “Next” in iPhone stopped on a screen that has been deleted.",
  ]
}
