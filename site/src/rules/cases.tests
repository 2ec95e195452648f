// Pairs of small apps that several tests share, and the ways to ask the rules about them. iPhone is
// on the left.
import ./bridges { Bridge }
import ./changes { Change, change_list, forecast }
import ./comparison { Comparison }
import ./flow { Flow, Kind, Name, ScreenId }
import ./outline { Entry, notice, outline, screen }
import ./picks { change_for }
import ./project { Project, Ruling }
import ./skipping { arrive }
import ./twins { Side, Tap, Twins }
import ./stage { Stage }

pub fn apps(iphone: [Entry], android: [Entry]) -> Twins {
  Twins { left: outline("iPhone", iphone), right: outline("Android", android) }
}

// One app is picked as correct at every difference.
pub fn following(twins: Twins, correct: Side) -> Project {
  rulings = Map.of(Comparison(twins).findings, it => (it.difference, Ruling.correct(correct)))
  Project { twins, rulings }
}

// The change that's shown for this team at one of the differences, while none is decided.
pub fn change_at(twins: Twins, team: Side, position: Int = 0) -> Change {
  stage = Stage(Project { twins })
  change_for(stage, stage.comparison.findings[position], team)
}

// This team's items, once the other app is picked as correct at every difference.
pub fn full_list(twins: Twins, team: Side) -> List<Change> {
  change_list(Stage(following(twins, team.other())), team).changes
}

// Each difference's route, as one of the phones taps it.
pub fn routes(twins: Twins, side: Side) -> List<Text> {
  Comparison(copy twins).findings
    .map(finding => finding.route.map(move => move.on(side) else "waits").join(", "))
}

pub fn id_of(flow: Flow, title: Str) -> ScreenId { flow.find(title) else panic("it's listed") }

// The project with the apps that the page forecasts.
pub fn with_all_shipped(project: Project) -> Project {
  stage = Stage(project)
  lists = Side.all.map(team => change_list(stage, team))
  Project { ..project, twins: forecast(project.twins, lists) }
}

// Each of a screen's actions, and the title of where it leads.
pub fn links(flow: Flow, title: Str) -> List<Text> {
  found = flow.screens.values().first_where(it => it.title == title) else return ["no such screen"]
  found.actions.map((name, to) => "{name}: {flow.screens[to].title}")
}

// Each screen's "Next" leads to the one after it, and the last leads back to the first.
pub fn ring(name: Name, size: Int) -> Flow {
  outline(name, List.filled_by(size, i => screen("Step {i}", [("Next", "Step {(i + 1) % size}")])))
}

// Home leads to a confirmation, whose two buttons lead as given. The last screen is titled "Sent".
pub fn paying(
  send: Name = "Sent",
  cancel: Name = "Home",
  sent: Entry = screen("Sent", [("Done", "Home")], kind: :success),
) -> List<Entry> {
  [
    screen("Home", [("Pay", "Review")]),
    screen("Review", [("Send", send), ("Cancel", cancel)], kind: :confirmation),
    sent,
  ]
}

// A marked screen of this kind, whose "Done" leads home.
pub fn marked(title: Name, kind: Kind) -> Entry { Entry { ..notice(title, "Done", "Home"), kind } }

pub fn ending() -> List<Entry> {
  [
    screen("Review", [("Send", "Sent")], kind: :confirmation),
    screen("Sent", [("Done", "Home")], kind: :success),
  ]
}

pub fn short_payment() -> List<Entry> {
  [screen("Home", [("Pay", "Amount")]), screen("Amount", [("Next", "Review"), ("Back", "Home")])]
    + ending()
}

// Android lacks a step that looks just like the one after it.
pub fn missing_purpose() -> Twins {
  steps: List<Entry> = [
    screen("Home", [("Pay", "Purpose")]),
    screen("Purpose", [("Next", "Amount"), ("Back", "Home")]),
    screen("Amount", [("Next", "Review"), ("Back", "Purpose")]),
  ]

  apps(steps + ending(), short_payment())
}

fn cards_and_loans(back_from_loan: Literal) -> List<Entry> {
  [
    screen("Home", [("Cards", "Cards"), ("Loans", "Loans")]),
    screen("Cards", [("Open", "Card"), ("Back", "Home")]),
    screen("Loans", [("Open", "Loan"), ("Back", "Home")]),
    screen("Card", [("Freeze", "Card"), ("Back", "Cards")]),
    screen("Loan", [("Repay", "Loan"), ("Back", back_from_loan)]),
  ]
}

// In Android, one "Back" goes to a list that looks just like the right one.
pub fn wrong_list() -> Twins { apps(cards_and_loans("Loans"), cards_and_loans("Cards")) }

// Android has the two links on its home screen the wrong way round.
pub fn swapped_links() -> Twins {
  others: List<Entry> = [screen("Card", [("Freeze", "Home")]), screen("Help", [("Call", "Home")])]
  apps(
    [screen("Home", [("Cards", "Card"), ("Help", "Help")])] + others,
    [screen("Home", [("Cards", "Help"), ("Help", "Card")])] + others,
  )
}

// Android lacks an identity check that two taps lead to.
pub fn missing_passcode() -> Twins {
  pin = screen("PIN", [("Hide", "Home")])
  apps(
    [
      screen("Home", [("Show PIN", "Passcode"), ("Quick PIN", "Passcode")]),
      screen("Passcode", [("Verify", "PIN")], kind: :identity),
      pin,
    ],
    [screen("Home", [("Show PIN", "PIN"), ("Quick PIN", "PIN")]), pin],
  )
}

// Only iPhone checks identity for a new payee, on the second screen after the tap. With
// `can_edit_payee`, both apps have another way to that check.
pub fn unchecked_payee(can_edit_payee: Bool) -> Twins {
  edit_payee: List<(Name, Name)> = if can_edit_payee { [("Edit payee", "Text code")] } else { [] }
  code = screen("Text code", [("Verify", "Amount")], kind: :identity)
  payment = short_payment()[1..]
  apps(
    [
      screen("Home", [("Choose", "Amount"), ("New payee", "Details")] + edit_payee),
      screen("Details", [("Save", "Text code"), ("Cancel", "Home")]),
      code,
    ] + payment,
    [screen("Home", [("Choose", "Amount"), ("New payee", "Amount")] + edit_payee)]
      + payment
      + if can_edit_payee { [code] } else { [] },
  )
}

// Android lacks the step before the confirmation.
pub fn missing_reference() -> Twins {
  steps: List<Entry> = [
    screen("Home", [("Pay", "Amount")]),
    screen("Amount", [("Next", "Reference"), ("Back", "Home")]),
    screen("Reference", [("Next", "Review"), ("Back", "Amount")]),
  ]

  apps(steps + ending(), short_payment())
}

// iPhone's passcode is marked skippable by mistake, and Android has none.
pub fn skipped_passcode() -> Twins {
  pin = screen("Your PIN", [("Hide", "Home")])
  apps(
    [
      screen("Home", [("Show PIN", "Enter passcode")]),
      notice("Enter passcode", "OK", "Your PIN"),
      pin,
    ],
    [screen("Home", [("Show PIN", "Your PIN")]), pin],
  )
}

// iPhone's "Back" goes to a list, where Android's "Up" goes home, from a card and from a loan.
pub fn back_and_up() -> Twins {
  lists: List<Entry> = [
    screen("Home", [("Cards", "Cards"), ("Loans", "Loans")]),
    screen("Cards", [("Open", "Card"), ("Home", "Home")]),
    screen("Loans", [("Apply", "Loan"), ("Close", "Home")]),
  ]

  var twins = apps(
    lists + [
      screen("Card", [("Freeze", "Card"), ("Back", "Cards")]),
      screen("Loan", [("Repay", "Loan"), ("Back", "Loans")]),
    ],
    lists + [
      screen("Card", [("Freeze", "Card"), ("Up", "Home")]),
      screen("Loan", [("Repay", "Loan"), ("Up", "Home")]),
    ],
  )

  twins.pairings.add(Tap { left: "Back", right: "Up" })
  twins
}

// The apps sign in differently, and only iPhone asks to confirm a payment.
pub fn sign_in() -> Twins {
  apps(
    [
      screen("Face ID", [("Look", "Home")], kind: :identity),
      screen("Home", [("Pay", "Amount")]),
      screen("Amount", [("Next", "Review"), ("Back", "Home")]),
      screen("Review", [("Send", "Sent"), ("Edit", "Amount")], kind: :confirmation),
      screen("Sent", [("Done", "Home")], kind: :success),
    ],
    [
      screen("Welcome", [("Sign in", "PIN")]),
      screen("PIN", [("Enter PIN", "Home")], kind: :identity),
      screen("Home", [("Pay", "Amount")]),
      screen("Amount", [("Next", "Sent"), ("Back", "Home")]),
      screen("Sent", [("Done", "Home")], kind: :success),
    ],
  )
}

// Records the difference at this place in the list as an exception, and gives it a bridge.
pub fn bridged(take project: Project, position: Int, iphone: [Text], android: [Text]) -> Project {
  var bridge = Bridge { from: Comparison(copy project.twins).findings[position].difference }
  for action in iphone { bridge.press(project.twins, :left, action) }
  for action in android { bridge.press(project.twins, :right, action) }
  project.rulings[bridge.from] = :exception("Agreed")
  project.twins.bridges.add(bridge)
  project
}

// Both apps are led to their home screens.
pub fn signed_in(twins: Twins) -> Project {
  bridged(Project { twins }, 0, ["Look"], ["Sign in", "Enter PIN"])
}

// Both apps are led on through a payment, past iPhone's confirmation.
pub fn paid(project: Project) -> Project {
  bridged(project, 0, ["Look", "Pay", "Next", "Send"], ["Sign in", "Enter PIN", "Pay", "Next"])
}

// Marks a screen, and chooses its way back.
pub fn choose_way_back(edit flow: Flow, title: Str, action: Text) {
  id = id_of(flow, title)
  flow.set_skippable(id, true)
  flow.set_way_back(id, action)
}

// Only iPhone has a page of tips, which is marked, but has no way back yet.
pub fn tips_with_back(is_back_first: Bool = false) -> Twins {
  tips: List<(Name, Name)> = [("Got it", "Amount"), ("Back", "Home")]
  payment: List<Entry> = [
    screen("Amount", [("Next", "Review"), ("Back", "Home")]),
    screen("Review", [("Send", "Sent"), ("Edit", "Amount")], kind: :confirmation),
    screen("Sent", [("Done", "Home")], kind: :success),
  ]

  var twins = apps(
    [
      screen("Home", [("Pay", "Tips")]),
      screen("Tips", if is_back_first { tips.reversed() } else { tips }),
    ] + payment,
    [screen("Home", [("Pay", "Amount")])] + payment,
  )

  twins.left.set_skippable(1, true)
  twins
}

// Every link that a customer follows on this tap, or on opening the app, through any notices.
pub fn links_followed(
  flow: Flow,
  from: ScreenId?,
  action: Str,
) -> List<(ScreenId?, Text, ScreenId)> {
  first = if from is some(id) {
    flow.screens[id].actions.get(action) else return []
  } else {
    flow.start
  }

  var followed: List<(ScreenId?, Text, ScreenId)> = [(from, action, first)]
  for id in arrive(flow, first).skipped {
    for name, to in flow.screens[id].actions {
      if flow.screens[id].way_back != name { followed.push((id, name, to)) }
    }
  }

  followed
}
