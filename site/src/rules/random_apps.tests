// Small pairs of apps for generated tests. The second app is the first with a few slips made in it,
// since two unrelated apps would part ways on the opening screen.
import ./flow { Flow, Kind }
import ./twins { Side, Tap, Twins }

pub type Place = Int where 0 <= it < 5
pub type Word = next | back | pay

pub type Slip =
  | link(Place, Word, Place)
  | unlink(Place, Word)
  | rekind(Place, Kind)
  | mark_skippable(Place)
  | open_on(Place)

pub data Sample { shared: List<Slip>, slips: List<(Side, Slip)>, pairings: List<(Word, Word)> }

pub fn Sample.twins(self) -> Twins {
  var app = Flow("App", "Screen 0")
  for id in 1..5 { app.link(id - 1, "next", app.add_screen("Screen {id}")) }
  for slip in @shared { make(edit app, slip) }

  pairings = @pairings.map(((left, right)) => Tap { left: left.name, right: right.name })
  var twins = Twins { left: app, right: app, pairings: Set.of(pairings) }
  for (side, slip) in @slips { make(edit twins.flow(side), slip) }
  twins
}

fn make(edit app: Flow, slip: Slip) {
  match slip {
    :link(from, word, to) => app.link(from, word.name, to)
    :unlink(from, word) => app.remove_action(from, word.name)
    :rekind(id, kind) => app.set_kind(id, kind)
    :mark_skippable(id) => app.set_skippable(id, not app.screens[id].kind.is_safeguard())
    :open_on(id) => app.open_on(id)
  }
}
