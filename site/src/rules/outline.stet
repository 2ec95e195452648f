// Builds a flow from a list of its screens, in which a destination is named by its title.
import ./flow { Flow, Kind, Name }

pub data Entry { title: Name, actions: List<(Name, Name)>, kind: Kind, is_skippable: Bool }

pub fn screen(title: Name, actions: List<(Name, Name)>, kind: Kind = :ordinary) -> Entry {
  Entry { title, actions, kind, is_skippable: false }
}

// A skippable screen, with its one way onward.
pub fn notice(title: Name, action: Name, destination: Name) -> Entry {
  Entry { title, actions: [(action, destination)], kind: :ordinary, is_skippable: true }
}

// The app opens on the first screen. It panics at a mistake, so it's only for flows that are
// written in the source.
pub fn outline(name: Name, entries: [Entry]) -> Flow {
  var flow = Flow(name, entries[0].title), ids = Map<Text, Int>()
  for i, entry in entries {
    ids[entry.title] = if i == 0 { flow.start } else { flow.add_screen(entry.title) }
  }

  for entry in entries {
    fill_in(edit flow, entry, ids) catch _ { panic("an outline only names its own screens") }
  }

  flow
}

fn fill_in(edit flow: Flow, entry: Entry, ids: Map<Text, Int>) {
  id = ids[entry.title]
  flow.set_kind(id, entry.kind)
  flow.set_skippable(id, entry.is_skippable)
  for (action, destination) in entry.actions { flow.link(id, action, ids[destination]) }
}
