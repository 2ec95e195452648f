import json

// Home leads to Cards and to Help, and Cards leads back.
fn small_flow() -> Flow {
  var flow = Flow("iPhone", "Home")
  cards = flow.add_screen("Cards")
  help = flow.add_screen("Help")
  flow.link(0, "Cards", cards)
  flow.link(0, "Help", help)
  flow.link(cards, "Back", 0)
  flow
}

test "a safeguard can't be marked skippable" {
  kind = each(Kind.confirmation, Kind.identity)
  var flow = small_flow()
  flow.set_kind(1, kind)
  expect flow.set_skippable(1, true) fails Refusal.safeguard
  expect not flow.screens[1].is_skippable
}

test "a skippable screen that becomes a safeguard is no longer skippable" {
  var flow = small_flow()
  flow.set_skippable(1, true)
  flow.set_kind(1, :success)
  expect flow.screens[1].is_skippable
  flow.set_kind(1, :identity)
  expect not flow.screens[1].is_skippable
}

test "a removed screen takes the actions that led to it, and its id isn't used again" {
  var flow = small_flow()
  flow.remove_screen(2)
  expect flow.screens.keys() == [0, 1] and flow.screens[0].actions.keys() == ["Cards"]
  expect flow.add_screen("Offers") == 3
  expect flow.remove_screen(0) fails Refusal.opening_screen
}

test "a renamed action keeps its place, and can't take another's name" {
  var flow = small_flow()
  flow.rename_action(0, "Cards", "Wallet")
  expect flow.screens[0].actions.into_list() == [("Wallet", 1), ("Help", 2)]
  expect flow.rename_action(0, "Wallet", "Help") fails Refusal.name_taken
}

test "a screen that nothing leads to isn't reachable" {
  var flow = small_flow()
  flow.remove_action(0, "Help")
  expect flow.reachable() == Set.of([0, 1])
}

test "a file can't bring in a skippable safeguard or an action that leads nowhere" {
  var flow = small_flow()
  flow.set_kind(1, :success)
  flow.set_skippable(1, true)
  text = json.encode(flow)
  expect json.try_decode<Flow>(text) == flow
  expect json.try_decode<Flow>(text.replace("success", "identity")) is none
  expect json.try_decode<Flow>(text.replace(`"Help":2`, `"Help":7`)) is none
  expect json.try_decode<Flow>(text.replace(`"Help":2`, `" ":2`)) is none
}

test "an action finds its destination by title, or else adds it" {
  var flow = small_flow()
  flow.add_action(1, "Questions", "HELP")
  flow.add_action(1, "Freeze", "Frozen")
  expect flow.screens[1].actions.values() == [0, 2, 3] and flow.screens[3].title == "Frozen"
  expect flow.add_action(1, "Freeze", "Elsewhere") fails Refusal.name_taken
  expect flow.screens.size == 4
}

test "two screens can't be given one title" {
  var flow = small_flow()
  expect flow.retitle(1, "help") fails Refusal.name_taken
  flow.retitle(1, "CARDS")
  expect flow.free_title("Cards") == "Cards 2" and flow.free_title("Offers") == "Offers"
}
