import json

// Home leads to Cards and to Help, and Cards leads back.
fn small_flow() -> Flow {
  var flow = Flow("iPhone", "Home")
  cards = flow.add_screen("Cards")
  help = flow.add_screen("Help")
  flow.link(0, "Cards", cards)
  flow.link(0, "Help", help)
  flow.link(cards, "Back", 0)
  flow
}

test "a safeguard can't be marked skippable" {
  kind = each(Kind.confirmation, Kind.identity)
  var flow = small_flow()
  flow.set_kind(1, kind)
  expect flow.set_skippable(1, true) fails Refusal.safeguard
  expect not flow.screens[1].is_skippable
}

test "a skippable screen that becomes a safeguard is no longer skippable" {
  var flow = small_flow()
  flow.set_skippable(1, true)
  flow.set_kind(1, :success)
  expect flow.screens[1].is_skippable
  flow.set_kind(1, :identity)
  expect not flow.screens[1].is_skippable
}

test "a removed screen takes the actions that led to it, and its id isn't used again" {
  var flow = small_flow()
  flow.remove_screen(2)
  expect flow.screens.keys() == [0, 1] and flow.screens[0].actions.keys() == ["Cards"]
  expect flow.add_screen("Offers") == 3
  expect flow.remove_screen(0) fails Refusal.opening_screen
}

test "a renamed action keeps its place, and can't take another's name" {
  var flow = small_flow()
  flow.rename_action(0, "Cards", "Wallet")
  expect flow.screens[0].actions.into_list() == [("Wallet", 1), ("Help", 2)]
  expect flow.rename_action(0, "Wallet", "Help") fails Refusal.name_taken
}

test "a screen that nothing leads to isn't reachable" {
  var flow = small_flow()
  flow.remove_action(0, "Help")
  expect flow.reachable() == Set.of([0, 1])
}

test "a file can't bring in a skippable safeguard or an action that leads nowhere" {
  var flow = small_flow()
  flow.set_kind(1, :success)
  flow.set_skippable(1, true)
  text = json.encode(flow)
  expect json.try_decode<Flow>(text) == flow
  expect json.try_decode<Flow>(text.replace("success", "identity")) is none
  expect json.try_decode<Flow>(text.replace(`"Help":2`, `"Help":7`)) is none
  expect json.try_decode<Flow>(text.replace(`"Help":2`, `" ":2`)) is none
}

test "an action finds its destination by title, or else adds it" {
  var flow = small_flow()
  flow.add_action(1, "Questions", "HELP")
  flow.add_action(1, "Freeze", "Frozen")
  expect flow.screens[1].actions.values() == [0, 2, 3] and flow.screens[3].title == "Frozen"
  expect flow.add_action(1, "Freeze", "Elsewhere") fails Refusal.name_taken
  expect flow.screens.size == 4
}

test "two screens can't be given one title" {
  var flow = small_flow()
  expect flow.retitle(1, "help") fails Refusal.name_taken
  flow.retitle(1, "CARDS")
  expect flow.free_title("Cards") == "Cards 2" and flow.free_title("Offers") == "Offers"
}

// Cards is marked, and its "Back" is its way back. Its "OK" leads on to Help.
fn with_way_back() -> Flow {
  var flow = small_flow()
  flow.link(1, "OK", 2)
  flow.set_skippable(1, true)
  flow.set_way_back(1, "Back")
  flow
}

test "a way back is one of a marked screen's two actions, and can be cleared" {
  var flow = with_way_back()
  expect flow.set_way_back(1, "Help") fails Refusal.not_a_way_back
  expect flow.set_way_back(0, "Help") fails Refusal.not_a_way_back
  flow.set_way_back(1, "OK")
  expect flow.screens[1].way_back == "OK"
  flow.set_way_back(1, none)
  expect flow.screens[1].way_back is none
  flow.link(1, "More", 0)
  expect flow.set_way_back(1, "Back") fails Refusal.not_a_way_back
}

test "a way back is cleared when its screen loses its mark, or gains or loses an action" {
  var flow = with_way_back()
  match each(0..7) {
    0 => flow.set_skippable(1, false)
    1 => flow.set_kind(1, :confirmation)
    2 => flow.link(1, "More", 0)
    3 => flow.add_action(1, "More", "Offers")
    4 => flow.remove_action(1, "Back")
    5 => flow.remove_action(1, "OK")
    else => flow.remove_screen(2)
  }

  expect flow.screens[1].way_back is none
}

test "a way back follows a rename of either action, and outlasts every other edit" {
  var flow = with_way_back()
  flow.rename_action(1, "Back", "Not now")
  flow.rename_action(1, "OK", "Back")
  flow.link(1, "Not now", 2)
  flow.link(1, "Back", 0)
  flow.remove_action(1, "Missing")
  flow.remove_screen(flow.add_screen("Draft"))
  flow.set_kind(1, :error)
  flow.set_skippable(1, true)
  flow.retitle(1, "Tips")
  expect flow.screens[1].way_back == "Not now"
}

test "a file keeps a way back, and one that couldn't have been chosen is a flaw" {
  text = json.encode(with_way_back())
  expect json.try_decode<Flow>(text) == with_way_back() and with_way_back().flaw() is none
  (part, damaged) = each(
    (`"way_back":"Back"`, `"way_back":"Help"`),
    (`"is_skippable":true`, `"is_skippable":false`),
    (`,"OK":2`, ""),
    (`"OK":2`, `"OK":2,"More":0`),
  )

  expect json.decode<Flow>(text.replace(part, damaged)).flaw() is some(why)
    and why.starts_with("“Cards” in iPhone can't have")
}
