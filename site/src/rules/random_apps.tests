// Small pairs of apps for generated tests. The second app is the first with a few slips made in it,
// since two unrelated apps would part ways on the opening screen.
import random
import ./bridges { Bridge }
import ./comparison { Comparison }
import ./flow { Flow, Kind, ScreenId }
import ./project { Project }
import ./twins { Side, Tap, Twins }

pub type Place = Int where 0 <= it < 5
pub type Word = next | back | pay

pub type Slip =
  | link(Place, Word, Place)
  | unlink(Place, Word)
  | rekind(Place, Kind)
  | mark_skippable(Place)
  | choose_way_back(Place, Word)
  | open_on(Place)

pub data Sample { shared: List<Slip>, slips: List<(Side, Slip)>, pairings: List<(Word, Word)> }

pub fn Sample.twins(self) -> Twins {
  var app = Flow("App", "Screen 0")
  for id in 1..5 { app.link(id - 1, "next", app.add_screen("Screen {id}")) }
  for slip in @shared { make_slip(edit app, slip) }

  pairings = @pairings.map(((left, right)) => Tap { left: left.name, right: right.name })
  var twins = Twins { left: app, right: app, pairings: Set.of(pairings) }
  for (side, slip) in @slips { make_slip(edit twins.flow(side), slip) }
  twins
}

fn make_slip(edit app: Flow, slip: Slip) {
  match slip {
    :link(from, word, to) => app.link(from, word.name, to)
    :unlink(from, word) => app.remove_action(from, word.name)
    :rekind(id, kind) => app.set_kind(id, kind)
    :mark_skippable(id) => app.set_skippable(id, not app.screens[id].kind.is_safeguard())
    :choose_way_back(id, word) => {
      if app.screens[id].kind.is_safeguard() { return }
      app.set_skippable(id, true)
      if not app.screens[id].actions.has(word.name) { app.link(id, word.name, max(id - 1, 0)) }
      if app.screens[id].actions.size == 2 { app.set_way_back(id, Text(word.name)) }
    }
    :open_on(id) => app.open_on(id)
  }
}

// Which of the partings gets a bridge, and which of its buttons each phone presses in turn.
pub data Plan { parting: u8, presses: List<(Side, u8)> }

// Each plan's parting becomes an exception. Its bridge has as many of the presses as leave the apps
// in step, or all of them if none do, so that it's broken.
pub fn with_bridges(take project: Project, plans: [Plan]) -> Project {
  for plan in plans {
    partings =
      Comparison(copy project.twins).findings.filter(it => it.difference.gap is :parting(_, _, _))
    if partings.is_empty() { break }
    var bridge = Bridge { from: partings[Int(plan.parting) % partings.size].difference }
    var working: Bridge? = none
    for (side, button) in plan.presses {
      names = project.twins.screen(side, bridge.end()).actions.keys()
      if names.is_empty() { continue }
      bridge.press(project.twins, side, names[Int(button) % names.size])
      if project.twins.are_in_step(bridge.end()) { working = bridge }
    }

    project.rulings[bridge.from] = :exception("Agreed")
    project.twins.bridges.add(working else bridge)
  }

  project
}

// Small apps that were given bridges, and then edited.
pub data Bridged { sample: Sample, plans: List<Plan>, edits: List<(Side, Slip)> }

pub fn Bridged.project(self) -> Project {
  var project = with_bridges(Project { twins: @sample.twins() }, @plans)
  for (side, slip) in @edits { make_slip(edit project.twins.flow(side), slip) }
  project
}

// The same draws on every run. Few generated ones have a bridge that's the only way to a pair.
pub fn tangle(seed: Int) -> Bridged {
  var rng = random.new(seed)
  sample = Sample {
    shared: List.filled_by(6, _ => any_slip(edit rng)),
    slips: List.filled_by(3, _ => (Side.all[rng.below(2)], any_slip(edit rng))),
    pairings: [],
  }

  Bridged {
    sample,
    plans: any_plans(edit rng),
    edits: List.filled_by(rng.below(2), _ => (Side.all[rng.below(2)], any_slip(edit rng))),
  }
}

pub fn any_plans(edit rng: random.Rng) -> List<Plan> {
  List.filled_by(1 + rng.below(3), _ => Plan {
    parting: u8(rng.below(6)),
    presses: List.filled_by(1 + rng.below(6), _ => (Side.all[rng.below(2)], u8(rng.below(6)))),
  })
}

fn any_slip(edit rng: random.Rng) -> Slip {
  (place, word) = (Place(rng.below(5)), Word.all[rng.below(3)])
  match rng.below(10) {
    0 => :unlink(place, word)
    1 => :mark_skippable(place)
    2 => :open_on(place)
    3..=5 => :rekind(place, Kind.all[rng.below(3)])
    else => :link(place, word, Place(rng.below(5)))
  }
}

// Marks some of the screens that have two actions, and makes either one the way back. Few of
// those really go back, so some links also get a new notice, which goes back to where the link is.
pub fn with_ways_back(take twins: Twins, seed: Int) -> Twins {
  var rng = random.new(seed)
  for id in 0..max(twins.left.screens.size, twins.right.screens.size) {
    if rng.below(2) == 0 { continue }
    position = rng.below(2)
    for side in Side.all {
      edit app = twins.flow(side)
      screen = copy app.screens.get(id) else continue
      if screen.actions.size != 2 or screen.kind.is_safeguard() or rng.below(8) == 0 { continue }
      app.set_skippable(id, true)
      app.set_way_back(id, screen.actions.key_at(position))
    }
  }

  for side in Side.all {
    edit app = twins.flow(side)
    for id, screen in copy app.screens {
      for action, _ in screen.actions {
        if rng.below(6) == 0 { _ = add_notice(edit app, id, action, has_way_back: true) }
      }
    }
  }

  twins
}

// Sends about half of each app's links through one new notice or two, some with a way back.
pub fn with_notices(take twins: Twins, seed: Int) -> Twins {
  var rng = random.new(seed)
  for side in Side.all {
    edit app = twins.flow(side)
    for id, screen in copy app.screens {
      for action, _ in screen.actions {
        if rng.below(2) == 0 { continue }
        first = add_notice(edit app, id, action, rng.below(2) == 0)
        if rng.below(2) == 0 { _ = add_notice(edit app, first, "OK", rng.below(2) == 0) }
      }
    }
  }

  twins
}

// Sends a link through a new notice, and returns that.
fn add_notice(edit app: Flow, from: ScreenId, action: Text, has_way_back: Bool) -> ScreenId {
  id = app.add_screen(app.free_title("Notice"))
  app.set_skippable(id, true)
  app.link(id, "OK", app.screens[from].actions[action])
  app.link(from, action, id)
  if has_way_back {
    app.link(id, "Go back", from)
    app.set_way_back(id, "Go back")
  }

  id
}
