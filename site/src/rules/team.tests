// A team that has only the text of its list, and carries it out to the letter.
import ./flow { Flow, Kind }

pub data Sketch { kind: Kind, actions: Map<Text, Text> }

// An app as a team knows it, by its titles.
pub data App { start: Text, screens: Map<Text, Sketch> }

pub fn app_of(flow: Flow) -> App {
  screens = Map.of(flow.screens.values(), screen => {
    links = screen.actions.map((name, to) => (name, Text(flow.screens[to].title)))
    (Text(screen.title), Sketch { kind: screen.kind, actions: Map.of(links, it => it) })
  })

  App { start: flow.screens[flow.start].title, screens }
}

// Returns each item's edits.
pub fn read_items(markdown: Str) -> List<List<Text>> {
  var items = List<List<Text>>()
  for line in markdown.lines() {
    if line.starts_with("To see it") { items.push([]) }
    if line.strip_prefix("- [ ] ") is some(sentence) { items[items.size - 1].push(sentence) }
  }

  items
}

fn quoted(sentence: Str) -> List<Text> {
  sentence.split_text("“").list()[1..].map(part => Text(part.cut_text("”").0))
}

// Returns the screens that an edit changes or leads to.
pub fn screens_needed(sentence: Str) -> List<Text> {
  if sentence.starts_with("Remove") { return [] }
  names = quoted(sentence)
  List.filled_by(names.size.ceil_div(2), i => names[2 * i])
}

// The test fails at an edit that can't be made, or that goes back on an earlier one.
pub fn carry_out(take before: App, items: [List<Text>]) -> App {
  var app = before, touched = Set<(Text, Text)>()
  for item in items {
    for sentence in item { expect touched.add(make_edit(edit app, sentence, touched)) }
    expect app.screens.has(app.start)
    expect app.screens.all((_, screen) => screen.actions.all((_, to) => app.screens.has(to)))
  }

  app
}

// Returns the title of the screen that was touched, and which part of it.
fn make_edit(edit app: App, sentence: Str, touched: Set<(Text, Text)>) -> (Text, Text) {
  names = quoted(sentence)
  title = names[0]
  kind = Kind.all.first_where(it => sentence.contains(it.phrase)) else :ordinary
  expect app.screens.has(title) != sentence.starts_with("Add")
  if sentence.starts_with("Add") {
    links = names[1..].chunks(2).map(link => (link[0], link[1]))
    app.screens[title] = Sketch { kind, actions: Map.of(links, it => it) }
    return (title, "the screen")
  }

  if sentence.starts_with("Remove") {
    expect not touched.any(it => it.0 == title)
    app.screens.swap_remove(title)
    return (title, "the screen")
  }

  if sentence.starts_with("Open on") {
    app.start = title
    return ("", "the opening")
  }

  edit screen = app.screens[title]
  if sentence.starts_with("Make") {
    screen.kind = kind
    return (title, "its kind")
  }

  // Whatever it leads to "instead of" has to be where it leads now.
  if sentence.contains(", remove “") {
    expect screen.actions.swap_remove(names[1]) is not none
  } else {
    expect screen.actions.get(names[1]) == names.get(3)
    screen.actions[names[1]] = names[2]
  }

  (title, "“{names[1]}”")
}
