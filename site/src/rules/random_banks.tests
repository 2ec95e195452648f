// Projects for generated tests of the change lists. Beside the small apps, there's a bank of a
// realistic size, with look-alike screens, and a copy of it with one to three slips.
import random
import ./cases { following }
import ./comparison { Comparison }
import ./flow { Flow, Kind }
import ./outline { notice, outline, screen }
import ./project { Project }
import ./random_apps { Sample, any_plans, tangle, with_bridges, with_ways_back }
import ./twins { Side, Twins }

pub type Apps = small(Sample) | bank(seed: u32, has_own_titles: Bool)

// `picks` are repeated over the differences, and none leaves one undecided. If there are no picks,
// the left app is correct throughout.
pub data Draw { apps: Apps, picks: List<Side?> }

pub fn Draw.project(self) -> Project {
  var project = Project {
    twins: match @apps {
      :small(sample) => sample.twins()
      :bank(seed, has_own_titles) => Twins { left: bank(), right: slipped(seed, has_own_titles) }
    },
  }

  for i, finding in Comparison(copy project.twins).findings {
    pick: Side? = if @picks.is_empty() { :left } else { @picks[i % @picks.size] }
    if pick is some(side) { project.rulings[finding.difference] = :correct(side) }
  }

  project
}

// The same draws on every run: the bank's slips, with the original picked as correct.
pub fn slipped_bank(seed: Int) -> Draw { Draw { apps: :bank(u32(seed), seed % 2 == 1), picks: [] } }

// Tangled apps for an even seed and a bank for an odd one, with bridges. Most of the other
// differences have one app picked as correct.
pub fn project_with_bridges(seed: Int) -> Project {
  var rng = random.new(seed)
  var project = if seed % 2 == 0 {
    tangle(seed).project()
  } else {
    with_bridges(Project { twins: slipped_bank(seed / 2).project().twins }, any_plans(edit rng))
  }

  for finding in Comparison(copy project.twins).findings {
    if project.rulings.has(finding.difference) or rng.below(5) == 0 { continue }
    project.rulings[finding.difference] = :correct(Side.all[rng.below(2)])
  }

  project
}

// Tangled apps for an even seed and a bank for an odd one, with ways back, and one app picked as
// correct throughout.
pub fn project_with_ways_back(seed: Int) -> Project {
  twins = if seed % 2 == 0 {
    tangle(seed).sample.twins()
  } else {
    slipped_bank(seed / 2).project().twins
  }

  following(with_ways_back(twins, seed), Side.all[seed / 4 % 2])
}

fn slipped(seed: u32, has_own_titles: Bool) -> Flow {
  var app = bank(), rng = random.new(seed)
  app.rename("Android")
  for _ in 0..=rng.below(3) {
    ids = app.screens.keys()
    (id, other) = (ids[rng.below(ids.size)], ids[rng.below(ids.size)])
    actions = app.screens[id].actions.map((name, to) => (name, to))
    if actions.is_empty() { continue }
    (name, to) = actions[rng.below(actions.size)]
    (second_name, second_to) = actions[rng.below(actions.size)]
    match rng.below(7) {
      0 => app.link(id, name, other)
      1 => app.remove_action(id, name)
      2 => app.link(id, "More", other)
      3 => app.set_kind(id, Kind.all[rng.below(Kind.all.size)])
      4 => {
        app.link(id, name, second_to)
        app.link(id, second_name, to)
      }
      5 => {
        step = app.add_screen(app.free_title("Extra step"), kind: Kind.all[rng.below(3)])
        app.link(step, "Next", to)
        app.link(step, "Back", id)
        app.link(id, name, step)
      }
      else => leave_out(edit app, id, actions[0].1)
    }
  }

  if has_own_titles {
    for id in app.screens.keys() { app.retitle(id, "{app.screens[id].title} page") }
  }

  app
}

fn leave_out(edit app: Flow, step: Int, onward: Int) {
  if step == app.start or step == onward { return }
  for id, from in copy app.screens {
    for name, to in from.actions {
      if to == step { app.link(id, name, onward) }
    }
  }

  app.remove_screen(step)
}

pub fn bank() -> Flow {
  outline("iPhone", [
    screen("Sign in", [("Unlock", "Home")], kind: :identity),
    screen("Home", [
      ("Pay", "Payees"), ("Cards", "Cards"), ("Loans", "Loans"), ("Settings", "Settings"),
      ("Help", "Help"),
    ]),
    screen("Payees", [("Choose", "Tips"), ("New payee", "Details"), ("Back", "Home")]),
    notice("Tips", "OK", "Purpose"),
    screen("Details", [("Save", "Text code"), ("Cancel", "Payees")]),
    screen("Text code", [("Verify", "Purpose"), ("Cancel", "Payees")], kind: :identity),
    screen("Purpose", [("Next", "Amount"), ("Back", "Payees")]),
    screen("Amount", [("Next", "Review"), ("Back", "Purpose")]),
    screen("Review", [("Send", "Sent"), ("Edit", "Amount")], kind: :confirmation),
    screen("Sent", [("Done", "Home")], kind: :success),
    screen("Cards", [("Open", "Card"), ("Back", "Home")]),
    screen("Card", [("Show PIN", "Passcode"), ("Freeze", "Sure?"), ("Back", "Cards")]),
    screen("Passcode", [("Verify", "PIN"), ("Cancel", "Card")], kind: :identity),
    screen("PIN", [("Hide", "Card")]),
    screen("Sure?", [("Yes", "Frozen"), ("No", "Card")], kind: :confirmation),
    screen("Frozen", [("Done", "Home")], kind: :success),
    screen("Loans", [("Open", "Loan"), ("Back", "Home")]),
    screen("Loan", [("Repay", "Amount"), ("Back", "Loans")]),
    screen("Settings", [("Terms", "Terms"), ("Quick PIN", "Passcode"), ("Back", "Home")]),
    screen("Terms", [("Back", "Settings")]),
    screen("Help", [("Chat", "Chat"), ("Back", "Home")]),
    screen("Chat", [("Back", "Help")]),
  ])
}
