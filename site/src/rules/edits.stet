// The sentences that tell a team what to change.
import ./flow { Flow, Screen, ScreenId }

// The sentences come from comparing the two flows, so they can't say one thing while
// `mark_as_shipped` does another.
pub fn edits_between(before: Flow, after: Flow) -> List<Text> {
  var edits = List<Text>()
  for id, screen in after.screens {
    if not before.screens.has(id) { edits.push(new_screen(after, screen)) }
  }

  if after.start != before.start { edits.push("Open on “{after.screens[after.start].title}”.") }
  for id, _ in before.screens {
    if after.screens.has(id) { edits.append(edits_to_screen(before, after, id)) }
  }

  for id, screen in before.screens {
    if not after.screens.has(id) {
      edits.push("Remove “{screen.title}”, which is no longer reached.")
    }
  }

  edits
}

fn new_screen(flow: Flow, screen: Screen) -> Text {
  links = screen.actions.map((action, to) => "“{action}” leads to “{flow.screens[to].title}”")
  ending = if links.is_empty() { "with no actions" } else { "where {links.join(" and ")}" }
  "Add {screen.kind.phrase}, “{screen.title}”, {ending}."
}

fn edits_to_screen(before: Flow, after: Flow, id: ScreenId) -> List<Text> {
  (was, now) = (before.screens[id], after.screens[id])
  var edits = List<Text>()
  if now.kind != was.kind { edits.push("Make “{now.title}” {now.kind.phrase}.") }
  for action, to in now.actions {
    destination = after.screens[to].title
    old_to = was.actions.get(action) else {
      edits.push("On “{now.title}”, add “{action}”, leading to “{destination}”.")
      continue
    }

    if old_to != to {
      old_destination = before.screens[old_to].title
      edits.push(
        "On “{now.title}”, make “{action}” lead to “{destination}” instead of “{old_destination}”."
      )
    }
  }

  for action, _ in was.actions {
    if not now.actions.has(action) { edits.push("On “{now.title}”, remove “{action}”.") }
  }

  edits
}
