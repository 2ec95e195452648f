import test_tabs { BrowserTab, css, open_tab }
import ../reading { differences, open_project, open_with, record_exception, skip_it }
import ../rules/cases { marked, paying }
import ../rules/example { example_twins }
import ../rules/flow { Kind }
import ../rules/outline { notice, screen }
import ../rules/random_apps { Place, Sample }
import ../rules/skipping { arrive }
import ../rules/twins { Side, Twins }

with test_tabs

fn shown(tab: BrowserTab) -> List<Text> { tab.texts(css(".skip-caution span")) }

const about_passcode =
  "“Enter passcode” in iPhone is skipped, but it sounds like a confirmation or an identity check."

test "the verdict has a caution for a skipped passcode, which leads to where that's mended" {
  tab = open_with(cases.skipped_passcode())
  expect tab.is_visible("The flows are equivalent") and shown(tab) == [about_passcode]
  tab.click("Open Enter passcode in iPhone")
  expect tab.value("Title") == "Enter passcode" and tab.is_focused("Enter passcode in iPhone")
  tab.type("Kind", "Identity check")
  tab.click("Differences")
  expect shown(tab).is_empty()
  expect tab.texts(css(".headline")) == ["Only iPhone checks identity after “Show PIN”"]
}

test "every verdict, and the forecast, has the caution for a skipped passcode" {
  var twins = cases.skipped_passcode()
  twins.right.link(0, "Help", 0)
  tab = open_with(twins)
  expect tab.is_visible("The apps differ as soon as they open") and shown(tab) == [about_passcode]
  record_exception(tab, "A trial")
  expect tab.is_visible("Not equivalent, but every difference found is intended")
  expect shown(tab) == [about_passcode]
  tab.click("iPhone is correct")
  expect shown(tab) == [about_passcode]
  tab.click("Change lists")
  expect tab.is_visible("Once the changes below are shipped, the flows will be equivalent.")
  expect shown(tab) == [about_passcode]
}

test "the forecast has a caution for a screen that's only skipped once the changes are shipped" {
  (home, pin) =
    (screen("Home", [("Show PIN", "Your PIN")]), screen("Your PIN", [("OK", "Your PIN")]))
  var twins = cases.apps(
    [home, pin],
    [
      screen("Home", [("Show PIN", "Enter passcode")]),
      screen("Enter passcode", [("OK", "Your PIN"), ("Help", "Home")]),
      pin,
    ],
  )

  twins.right.set_skippable(1, true)
  tab = open_with(twins)
  tab.click("iPhone is correct")
  expect shown(tab).is_empty()
  tab.click("Change lists")
  expect tab.is_visible("Once the changes below are shipped, the flows will be equivalent.")
  expect shown(tab) == [
    "“Enter passcode” in Android will be skipped once the changes are shipped, but it sounds like a confirmation or an identity check.",
  ]

  tab.click("Open Enter passcode in Android")
  expect tab.count(css("[data-side=right] .open")) == 1 and tab.value("Title") == "Enter passcode"
}

test "a caution's screen that's far down its list is brought into view, but only that once" {
  var twins = example_twins()
  twins.right.retitle(13, "Enter PIN")
  twins.right.set_kind(13, :ordinary)
  twins.right.remove_action(13, "Done")
  twins.right.set_skippable(13, true)
  tab = open_with(twins)
  tab.resize(390, 740)
  expect not tab.overflows_horizontally(css("html"))
  tab.click("Open Enter PIN in Android")
  expect 0 <= tab.bounding_box("Kind").y < 700
  tab.click("Differences")
  tab.click("Screens")
  expect tab.count(css(".open")) == 0
}

test "the example bank has no caution about a skipped screen" {
  tab = open_tab("/")
  tab.click("iPhone is correct")
  expect shown(tab).is_empty()
  tab.click("Change lists")
  expect shown(tab).is_empty()
}

const not_compared = "The page doesn't compare which taps end in that outcome. Unmarking the screen would compare them."

test "a skipped success or error message has a caution, and unmarking it shows who pays on Cancel" {
  kind = each(Kind.success, Kind.error)
  sent = marked("Sent", kind)
  tab = open_with(cases.apps(paying(sent: sent), paying(send: "Home", cancel: "Sent", sent: sent)))
  expect tab.texts(css(".checked"))
    == ["Every reachable pair of screens was checked, 2 pairs in all, and none differs."]
  for label in ["Change lists", "Differences"] {
    tab.click(label)
    expect shown(tab) == ["iPhone", "Android"].map(app => {
      "“Sent” in {app} is skipped, but it's {kind.phrase}. {not_compared}"
    })
  }

  for app in ["iPhone", "Android"] {
    tab.click("Open Sent in {app}")
    expect tab.texts(css(".open .caution"))
      == ["This is skipped, but it's a success or an error message. {not_compared}"]
    tab.click(skip_it)
    tab.click("Differences")
  }

  expect shown(tab).is_empty()
  expect differences(tab)
    == ["2 “Send” leads to different screens", "2 “Cancel” leads to different screens"]
}

test "a skipped success message that also sounds like a safeguard has both cautions" {
  var twins = cases.skipped_passcode()
  twins.left.set_kind(1, :success)
  tab = open_with(twins)
  expect shown(tab) == [
    about_passcode,
    "“Enter passcode” in iPhone is skipped, but it's a success message. {not_compared}",
  ]
  tab.click("Screens")
  expect tab.count(css(".caution")) == 2
}

test "the forecast has a caution for a message that's only skipped once the changes are shipped" {
  payment = paying(sent: marked("Sent", :success))
  var twins = cases.apps(payment, payment)
  twins.right.link(2, "Share", 2)
  twins.left.set_skippable(2, false)
  tab = open_with(twins)
  tab.click("iPhone is correct")
  expect shown(tab).is_empty()
  tab.click("Change lists")
  expect shown(tab) == [
    "“Sent” in Android will be skipped once the changes are shipped, but it's a success message. {not_compared}",
  ]
}

test "a skipped ordinary notice has no caution" {
  payment = paying(sent: marked("Sent", :ordinary))
  tab = open_with(cases.apps(payment, payment))
  expect tab.is_visible("The flows are equivalent") and shown(tab).is_empty()
}

test "a marked error message that nothing leads to only has the caution that it's unreachable" {
  tab = open_with(cases.apps(paying(), paying() + [marked("Failed", :error)]))
  expect tab.is_visible("The flows are equivalent") and shown(tab).is_empty()
  expect tab.texts(css(".checked"))
    == ["Every reachable pair of screens was checked, 3 pairs in all, and none differs."]
  expect tab.texts(css(".left-out li")) == ["Failed Unreachable"]
  tab.click("Screens")
  expect tab.texts(css(".caution"))
    == ["Nothing leads here from the opening screen, so it isn't compared."]
}

// Each screen that a customer is sent to, and that's then passed over. It's named once if it has
// "code" in its title, and once if it's a success or an error message.
fn doubts(twins: Twins) -> Set<(Text, Text)> {
  var names = Set<(Text, Text)>()
  for side in Side.all {
    flow = twins.flow(side)
    for id in flow.reachable() {
      for skipped in arrive(flow, id).skipped {
        screen = flow.screens[skipped]
        name = "“{screen.title}” in {flow.name}"
        if screen.title.contains("code") { names.add((name, "code")) }
        if screen.kind is :success | :error { names.add((name, "outcome")) }
      }
    }
  }

  names
}

// Makes the screens at these places sound like a safeguard, and marks them skippable.
fn with_codes(sample: Sample, places: [(Side, Place)]) -> Twins {
  var twins = sample.twins()
  twins.right.rename("Android")
  for (side, id) in places {
    edit flow = twins.flow(side)
    flow.retitle(id, "Enter code {id}")
    flow.set_skippable(id, not flow.screens[id].kind.is_safeguard())
  }

  twins
}

test "the verdict and the forecast name each skipped outcome, and each that sounds like a safeguard" (
  sample: Sample,
  places: List<(Side, Place)>,
  correct: Side,
) {
  set_time_limit(120s)
  project = cases.following(with_codes(sample, places), correct)
  now = doubts(project.twins)
  later = doubts(cases.with_all_shipped(project).twins)
  tab = open_project(project)
  for (label, expected) in [("Differences", now), ("Change lists", now.union(later))] {
    tab.click(label)
    named = shown(tab).map(it => Text(it.cut_text(" is skipped").0.cut_text(" will be").0))
    expect named.sorted() == expected.map(it => it.0).sorted()
  }
}
