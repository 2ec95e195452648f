import ./cases {
  apps, change_at, choose_way_back, ending, following, full_list, id_of, links_followed,
  short_payment,
}
import ./changes { change_list }
import ./comparison { Comparison }
import ./example { example_twins }
import ./flow { Kind, Name }
import ./outline { Entry, outline, screen }
import ./picks { change_for }
import ./project { Project }
import ./random_apps { tangle, with_notices }
import ./random_banks { Draw, project_with_bridges, project_with_ways_back, slipped_bank }
import ./shipping { mark_as_shipped }
import ./skipping { arrive }
import ./stage { Stage }

// Whether picking the other app as correct, at the first difference, warns about this team's app.
fn warns(twins: Twins, team: Side) -> Bool { change_at(twins, team).drops_safeguard }

// Whether a pick warns, when the same app is already picked as correct at every other difference.
fn warns_last(twins: Twins, position: Int, team: Side) -> Bool {
  stage = Stage(following(twins, team.other()))
  finding = stage.comparison.findings[position]
  change_for(stage.undecided_at(finding.difference), finding, team).drops_safeguard
}

// Removing a safeguard, or cutting one off.

test "a change that takes away a safeguard warns, and one that adds one doesn't" {
  example = example_twins()
  flags = [Side.left, Side.right].map(team => {
    List.filled_by(6, number => change_at(example, team, position: number).drops_safeguard)
  })

  expect flags[0] == [true, false, false, false, false, false]
  expect flags[1] == [false, true, false, false, false, false]
}

test "swapping an identity check for a mere confirmation warns" {
  var twins = example_twins()
  twins.right.set_kind(0, :confirmation)
  change = change_at(twins, :left)
  expect change.edits == ["Make “Face check” a confirmation."] and change.drops_safeguard
}

test "a confirmation that one item cuts off and the next brings back doesn't warn" {
  others = short_payment()[1..] + [screen("Help", [("Call", "Home")])]
  twins = apps(
    [screen("Home", [("Help", "Help"), ("Pay", "Amount")])] + others,
    [screen("Home", [("Help", "Amount"), ("Pay", "Help")])] + others,
  )

  changes = full_list(twins, :right)
  expect changes.map(it => (it.edits.size, it.drops_safeguard)) == [(1, false), (1, false)]
}

// Android's "Loans" goes to the list of cards, which can't be worked out. So only its `extras` lead
// to "Code", which is kept for that item.
fn with_stray_code(extras: List<(Name, Name)>) -> Twins {
  others: List<Entry> = [
    screen("Cards", [("Open", "Card"), ("Back", "Home")]),
    screen("Card", [("Freeze", "Home")]),
    screen("Code", [("Verify", "Loan")], kind: :identity),
    screen("Loan", [("Repay", "Home")]),
  ]

  apps(
    [
      screen("Home", [("Cards", "Cards"), ("Loans", "Loans")]),
      screen("Loans", [("Open", "Code"), ("Back", "Home")]),
    ] + others,
    [
      screen("Home", [("Cards", "Cards"), ("Loans", "Cards")] + extras),
      screen("Sure?", [("Yes", "Code")], kind: :confirmation),
    ] + others,
  )
}

test "an item that cuts off a safeguard warns, if it's only kept for one that can't be worked out" {
  twins = with_stray_code([("Quick loan", "Code")])
  changes = full_list(twins, :right)
  expect changes[0].edits == ["On “Home”, remove “Quick loan”."] and changes[1].status == :unknown
  expect changes.map(it => it.drops_safeguard) == [true, false]
  expect warns_last(twins, 0, :right)
}

// Sending a tap round a safeguard, or taking it away from one.

test "a new step that lets a customer skip a safeguard warns" {
  // "Amount" could always be reached by "Choose", so only this tap gets any weaker.
  var twins = cases.unchecked_payee(true)
  twins.right.link(0, "New payee", id_of(twins.right, "Text code"))
  expect not warns(twins, :right)
  twins.left.link(1, "Skip", id_of(twins.left, "Amount"))
  expect warns(twins, :right)
}

test "a new step that takes the place of those that led to a safeguard warns" {
  var twins = cases.unchecked_payee(true)
  step = twins.right.add_screen("Nickname")
  twins.right.link(step, "Go on", id_of(twins.right, "Amount"))
  twins.right.link(0, "New payee", step)
  expect warns(twins, :left)
}

test "a tap that's sent to a screen with a way round its safeguard warns" {
  // "Menu" always had that way round, so only this tap gets any weaker.
  others = [screen("Menu", [("Check", "Review"), ("Quick pay", "Sent")])] + ending()
  twins = apps(
    [screen("Home", [("Pay", "Menu"), ("More", "Menu")])] + others,
    [screen("Home", [("Pay", "Review"), ("More", "Menu")])] + others,
  )

  expect warns(twins, :right)
}

test "a safeguard that only comes after the success message isn't still in the way" {
  others: List<Entry> = [
    screen("Sure?", [("Yes", "Home"), ("No", "Home")], kind: :confirmation),
    screen("Settings", [("Freeze all", "Sure?")]),
  ]

  twins = apps(
    [screen("Home", [("Freeze", "Sure?"), ("Settings", "Settings")])] + others,
    [
      screen("Home", [("Freeze", "Frozen"), ("Settings", "Settings")]),
      screen("Frozen", [("Done", "Settings")], kind: :success),
    ] + others,
  )

  expect warns(twins, :left)
}

test "a safeguard is kept as it is behind two new steps, though they share its Back" {
  var twins = cases.missing_reference()
  date = twins.left.add_screen("Date")
  twins.left.link(2, "Next", date)
  for (action, to) in [("Next", 3), ("Back", 2)] { twins.left.link(date, action, to) }
  twins.left.link(3, "Back", 1)
  twins.right.link(2, "Back", 1)
  expect not warns(twins, :right)
  expect Comparison(cases.with_all_shipped(following(twins, :left)).twins).is_equivalent()
}

type Retreat = back | cancel | both

test "steps in front of any of a bank's safeguards bring no warning" {
  retreat = each(Retreat.back, Retreat.cancel, Retreat.both)
  steps = each(1, 2)
  kind = each(Kind.ordinary, Kind.error)
  bank = random_banks.bank()
  home = id_of(bank, "Home")
  for id, from in bank.screens {
    for action, safeguard in from.actions {
      if not bank.screens[safeguard].kind.is_safeguard() { continue }
      var longer = bank, last = id, onward: Text = action
      for _ in 0..steps {
        step = longer.add_screen(longer.free_title("Step"), kind: kind)
        longer.link(last, onward, step)
        longer.link(step, "Onward", safeguard)
        if retreat != :cancel { longer.link(step, "Return", last) }
        if retreat != :back { longer.link(step, "Quit", home) }
        last = step
        onward = "Onward"
      }

      change = change_at(Twins { left: longer, right: bank }, :right)
      expect change.edits.size == steps + 1 and not change.drops_safeguard
    }
  }
}

// Adding a link round a safeguard, or lowering the count of them.

test "copying a shortcut round a confirmation warns" {
  left = outline("iPhone", [
    screen("Home", [("Pay", "Sure?")]),
    screen("Sure?", [("Yes", "Sent")], kind: :confirmation),
    screen("Sent", [], kind: :success),
  ])

  var right = left
  right.link(0, "Quick pay", 2)
  expect change_at(Twins { left, right }, :left).drops_safeguard
  expect not change_at(Twins { left, right }, :right).drops_safeguard
}

test "a shortcut round the second of two safeguards warns" {
  start = screen("Sign in", [("Unlock", "Home")], kind: :identity)
  twins = apps(
    [start, screen("Home", [("Pay", "Review"), ("Quick pay", "Sent")])] + ending(),
    [start, screen("Home", [("Pay", "Review")])] + ending(),
  )

  expect warns(twins, :right)
}

test "a confirmation doesn't make up for the identity check that a new way goes round" {
  pin = screen("PIN", [("Hide", "Home")])
  others = [
    screen("Card", [("Show PIN", "Passcode")]),
    screen("Passcode", [("Verify", "PIN")], kind: :identity),
    pin,
  ]

  home = screen("Home", [("Card", "Card"), ("Help", "Help")])
  twins = apps(
    [home, screen("Help", [("Back", "Home")])] + others,
    [
      home,
      screen("Help", [("Back", "Home"), ("Forgot PIN", "Sure?")]),
      screen("Sure?", [("Yes", "PIN")], kind: :confirmation),
    ] + others,
  )

  expect warns(twins, :left)
}

test "an added action that goes round the check for a new payee warns" {
  // "Amount" could always be reached by "Choose", so no screen is behind fewer safeguards.
  twins = cases.unchecked_payee(false)
  var right = twins.left
  right.link(1, "Skip", id_of(right, "Amount"))
  expect warns(Twins { left: twins.left, right }, :left)
}

test "a Cancel that's sent round the check for a new payee warns" {
  twins = cases.unchecked_payee(false)
  var right = twins.left
  right.link(1, "Cancel", id_of(right, "Amount"))
  expect warns(Twins { left: twins.left, right }, :left)
}

type Bypass = added | added_with_a_step | redirected

test "any new link round a bank's safeguard warns, though a menu already leads past it" {
  bypass = each(Bypass.added, Bypass.added_with_a_step, Bypass.redirected)
  (form, safeguard) =
    each(("Details", "Text code"), ("Amount", "Review"), ("Card", "Passcode"), ("Card", "Sure?"))
  var bank = random_banks.bank()
  (from, past) = (id_of(bank, form), bank.screens[id_of(bank, safeguard)].actions.value_at(0))
  bank.link(id_of(bank, "Home"), "Shortcut", past)

  var weaker = bank
  match bypass {
    :added => weaker.link(from, "Skip", past)
    :added_with_a_step => {
      weaker.add_action(from, "Skip", "Step")
      weaker.link(id_of(weaker, "Step"), "Onward", past)
    }
    :redirected => weaker.link(from, if form == "Details" { "Cancel" } else { "Back" }, past)
  }

  expect warns(Twins { left: bank, right: weaker }, :left)
}

test "a screen that a safeguard's Cancel leads to isn't taken to be behind it" {
  // The shortest route to "Passcode" is from "Settings", so "Card" isn't on it.
  bank = random_banks.bank()
  var other = bank
  other.link(id_of(bank, "Settings"), "My card", id_of(bank, "Card"))
  expect not warns(Twins { left: bank, right: other }, :left)
}

// Sending a safeguard's own button past it.

test "a button that's added to a safeguard warns if it leads past, but not if it retreats" {
  safeguard = each("Text code", "Review", "Passcode", "Sure?")
  bank = random_banks.bank()
  id = id_of(bank, safeguard)
  for (to, is_weaker) in [
    (bank.screens[id].actions.value_at(0), true),
    (id_of(bank, "Home"), false),
    (id, false),
  ] {
    var other = bank
    other.link(id, "Not now", to)
    expect warns(Twins { left: bank, right: other }, :left) == is_weaker
  }
}

test "a safeguard's Cancel that's sent on warns, but a step that's added after it doesn't" {
  bank = random_banks.bank()
  (passcode, pin) = (id_of(bank, "Passcode"), id_of(bank, "PIN"))
  var careless = bank, longer = bank
  careless.link(passcode, "Cancel", pin)
  expect warns(Twins { left: bank, right: careless }, :left)

  step = longer.add_screen("Look around")
  longer.link(step, "Show", pin)
  longer.link(passcode, "Verify", step)
  expect not warns(Twins { left: bank, right: longer }, :left)
}

test "a button that leads past its safeguard by new screens warns, even by another safeguard" {
  var bank = random_banks.bank()
  bank.link(id_of(bank, "Home"), "Log out", bank.start)
  var other = bank
  step = other.add_screen("Step", kind: each(Kind.ordinary, Kind.identity))
  other.link(bank.start, "Another way", step)
  other.link(step, "Go on", id_of(bank, each("Home", "Chat")))
  expect warns(Twins { left: bank, right: other }, :left)
}

test "a button that leads past its safeguard warns, though it's only seen on returning there" {
  twins = apps(
    [
      screen("Sign in", [("Unlock", "Home")], kind: :identity),
      screen("Home", [("Log out", "Sign in")]),
    ],
    [
      screen("Sign in", [("Unlock", "Home"), ("Help", "Sign in")], kind: :identity),
      screen("Home", [("Log out", "Locked")]),
      screen("Locked", [("Unlock", "Home"), ("Skip", "Home")], kind: :identity),
    ],
  )

  change = change_at(twins, :left, position: 1)
  expect change.edits == ["On “Sign in”, add “Skip”, leading to “Home”."] and change.drops_safeguard
}

// Notices and their ways back, which mustn't hide a warning.

test "a way round a check warns, though the notice after that check leads back to it" {
  var left = cases.unchecked_payee(false).left
  (code, amount, news) = (id_of(left, "Text code"), id_of(left, "Amount"), left.add_screen("News"))
  for (from, action, to) in [(code, "Verify", news), (news, "OK", amount), (news, "Back", code)] {
    left.link(from, action, to)
  }

  choose_way_back(edit left, "News", "Back")
  var right = left
  right.link(1, "Skip", amount)
  expect warns(Twins { left, right }, :left)
}

test "a change that leaves a confirmation with only a way back to it warns" {
  var twins = apps(
    [screen("Home", [("News", "Home")])],
    [
      screen("Home", [("News", "News"), ("Freeze", "Sure?")]),
      screen("Sure?", [("Yes", "News")], kind: :confirmation),
      screen("News", [("OK", "Home"), ("Back", "Sure?")]),
    ],
  )

  choose_way_back(edit twins.right, "News", "Back")
  change = full_list(twins, :right)[0]
  expect change.edits == ["On “Home”, remove “Freeze”."] and change.drops_safeguard
}

test "in 2,000 projects, an item that warns when its notices have one action warns with ways back" {
  var warnings = 0

  // In the last, a change leads to a notice that wasn't reached, whose way back then doesn't go
  // back.
  for seed in List.filled_by(2000, i => i) + [10004] {
    project = project_with_ways_back(seed)
    (comparison, plain) =
      (Comparison(copy project.twins), Comparison(project.twins.without_skipped_ways_back()))
    for finding in plain.findings {
      :correct(side) = project.rulings[finding.difference] else continue
      if not change_for(Stage { comparison: plain }, finding, side.other()).drops_safeguard {
        continue
      }

      expect change_for(Stage { comparison }, finding, side.other()).drops_safeguard
      warnings += 1
    }
  }

  expect warnings > 100
}

// Returns how many picks warn where no screen is marked.
fn expect_notices_to_hide_no_warning(take twins: Twins, seed: Int) -> Int {
  for side in Side.all {
    for id in twins.flow(side).screens.keys() { twins.flow(side).set_skippable(id, false) }
  }

  (plain, noticed) = (Comparison(copy twins), Comparison(with_notices(twins, seed)))
  expect noticed.findings == plain.findings
  var warnings = 0
  for finding in plain.findings {
    for team in Side.all {
      if not change_for(Stage { comparison: plain }, finding, team).drops_safeguard { continue }
      expect change_for(Stage { comparison: noticed }, finding, team).drops_safeguard
      warnings += 1
    }
  }

  warnings
}

test "in 2,000 tangled apps, a pick that warns still does when the taps go through notices" {
  var warnings = 0
  for seed in 0..2000 {
    warnings += expect_notices_to_hide_no_warning(tangle(seed).sample.twins(), seed)
  }

  expect warnings > 500
}

test "a pick that warns still does if a notice on another tap stops its change being worked out" {
  seed = each(2142, 8468, 9739)
  expect expect_notices_to_hide_no_warning(tangle(seed).sample.twins(), seed) > 0
}

test "notices hide no warning of a wrong link on a bank's safeguards, or on the screens before them" {
  bank = random_banks.bank()
  title = each("Details", "Text code", "Amount", "Review", "Card", "Passcode", "Sure?", "Settings")
  var warnings = 0
  for action, _ in bank.screens[id_of(bank, title)].actions {
    for to, _ in bank.screens {
      var other = bank
      other.link(id_of(bank, title), action, to)
      warnings += expect_notices_to_hide_no_warning(Twins { left: bank, right: other }, to)
    }
  }

  expect warnings > 5
}

// Items that can't be shipped.

test "a change that can't be worked out warns only if the correct app lacks the safeguard" {
  var twins = cases.missing_purpose()
  expect not warns(twins, :right)
  twins.left.set_kind(3, :ordinary)
  change = change_at(twins, :right)
  expect change.status == :unknown and change.drops_safeguard
}

test "an item that clashes with one above it warns if its safeguard is at stake" {
  // Alone, the second item would only put "Card" back in front of the confirmation.
  twins = apps(
    [
      screen("Home", [("Pay", "Failed"), ("Cards", "Cards")]),
      screen("Failed", [("OK", "Home")], kind: :error),
      screen("Cards", [("Open", "Card")]),
      screen("Card", [("Pay", "Failed")]),
    ],
    [
      screen("Home", [("Pay", "Sure?"), ("Cards", "Cards")]),
      screen("Sure?", [("OK", "Home")], kind: :confirmation),
      screen("Cards", [("Open", "Sure?")]),
      screen("Card", [("Pay", "Sure?")]),
    ],
  )

  change = full_list(twins, :right)[1]
  expect change.status == :unknown and change.drops_safeguard
}

fn is_first_at_stake(twins: Twins) -> Bool {
  comparison = Comparison(copy twins)
  is_at_stake(comparison, comparison.findings[0], :right)
}

test "a safeguard is at stake if the correct app only comes to it by going back" {
  twins = apps(
    [
      screen("Home", [("Pay", "Amount"), ("Repeat", "Review")]),
      screen("Amount", [("Back", "Home")]),
    ] + ending(),
    [screen("Home", [("Pay", "Review"), ("Repeat", "Review")])] + ending(),
  )

  expect is_first_at_stake(twins)
}

test "no safeguard is at stake where both apps show one of the same kind" {
  home = screen("Home", [("Pay", "Sure?")])
  twins = apps(
    [home, screen("Sure?", [("Yes", "Home")], kind: :confirmation)],
    [home, screen("Sure?", [("Send", "Home")], kind: :confirmation)],
  )

  expect not is_first_at_stake(twins)
}

// Picks that make another item weaken a safeguard.

test "a pick warns if it leaves a later item to remove a confirmation" {
  twins = apps(
    [screen("Home", [("Stay", "Home"), ("Pay", "Review"), ("Pay again", "Review")])] + ending(),
    [screen("Home", [("Stay", "Home")])],
  )

  expect not warns(twins, :left)
  expect full_list(twins, :left).map(it => it.drops_safeguard) == [false, true]
  expect warns_last(twins, 0, :left) and warns_last(twins, 1, :left)
}

test "a pick warns if it costs a second safeguard, in an item that already drops one" {
  twins = apps(
    [
      screen("Home", [("Stay", "Home"), ("Pay again", "Review"), ("Pay", "Passcode")]),
      screen("Passcode", [("Verify", "Review")], kind: :identity),
    ] + ending(),
    [screen("Home", [("Stay", "Home")])],
  )

  changes = full_list(twins, :left)
  expect changes[0].edits == ["On “Home”, remove “Pay again”."]
  expect changes[1].edits.has("Remove “Review”, which is no longer reached.")
  expect warns_last(twins, 0, :left)
}

test "a pick warns if it moves the loss of a safeguard from one item to another" {
  home = screen("Home", [("Info", "Info"), ("More", "More")])
  twins = apps(
    [home, screen("More", [("Info", "Info")]), screen("Info", [])],
    [
      home,
      screen("More", [("Info", "Info"), ("Pay", "Sure?")]),
      screen("Info", [("Pay", "Sure?")], kind: :error),
      screen("Sure?", [], kind: :confirmation),
    ],
  )

  changes = full_list(twins, :right)
  expect changes.map(it => it.drops_safeguard) == [false, true, false]
  expect warns_last(twins, 0, :right)
}

test "a pick doesn't warn for a safeguard that another item drops either way" {
  twins = apps(
    [screen("Home", [("Stay", "Home"), ("Again", "Home"), ("Pay", "Review")])] + ending(),
    [screen("Home", [("Stay", "Home")])],
  )

  expect not warns_last(twins, 0, :left) and warns_last(twins, 1, :left)
}

test "a pick warns if it leaves a safeguard to be cut off by an item that already warns" {
  twins = with_stray_code([("Quick loan", "Code"), ("Top up", "Sure?")])
  changes = full_list(twins, :right)
  expect changes.map(it => it.drops_safeguard) == [false, true, false]
  expect warns_last(twins, 0, :right)
}

// Generated projects, against a plain model of which changes need the warning.

// Returns each screen that a tap on `from` can get to without coming back through it, and whether a
// safeguard was passed on that way.
fn ways_on(flow: Flow, from: ScreenId, first: ScreenId) -> Set<(ScreenId, Bool)> {
  var ways = Set.of([(first, false)]), done = 0
  while done < ways.size {
    (id, has_passed) = copy ways.key_at(done)
    done += 1
    if id == from { continue }
    for _, to in flow.screens[id].actions {
      ways.add((to, has_passed or flow.screens[id].kind is :confirmation | :identity))
    }
  }

  ways
}

fn needs_warning(before: Flow, after: Flow) -> Bool {
  before.screens.any((id, was) => {
    now = after.screens.get(id) else return was.kind is :confirmation | :identity
    if was.kind is :confirmation | :identity and now.kind != was.kind { return true }
    arrive(before, id).screen == id and was.actions.any((action, old_to) => {
      to = now.actions.get(action) else return false
      if links_followed(before, id, action) == links_followed(after, id, action) { return false }
      (ways, stop) = (ways_on(before, id, old_to), arrive(after, to).screen)
      ways.has((stop, true)) and not ways.has((stop, false))
    })
  })
}

fn expect_warnings(project: Project) {
  stage = Stage(project)
  for team in Side.all {
    var in_order = project
    for change in change_list(stage, team).changes {
      before = copy in_order.twins.flow(team)
      if not change.edits.is_empty() { mark_as_shipped(edit in_order, change) }
      var early = project
      mark_as_shipped(edit early, change)
      if needs_warning(before, in_order.twins.flow(team))
          or needs_warning(project.twins.flow(team), early.twins.flow(team)) {
        undecided = stage.undecided_at(change.finding.difference)
        expect change.drops_safeguard
        expect change_for(undecided, change.finding, team).drops_safeguard
      }
    }
  }
}

test "no change removes a safeguard or goes round one without a warning" (draw: Draw) {
  expect_warnings(draw.project())
}

test "in 300 copies of a bank, no change removes a safeguard or goes round one without a warning" {
  correct = each(Side.left, Side.right)
  for seed in 0..300 {
    expect_warnings(following(slipped_bank(seed).project().twins, correct))
  }
}

test "in 600 projects with ways back, no change removes a safeguard or goes round one without a warning" {
  for seed in 0..600 { expect_warnings(project_with_ways_back(seed)) }
}

test "in 600 projects with bridges, no change removes a safeguard or goes round one without a warning" {
  for seed in 0..600 { expect_warnings(project_with_bridges(seed)) }
}
