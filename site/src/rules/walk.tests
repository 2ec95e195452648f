import ./cases { ring }
import ./outline { outline, screen }

fn tap(name: Str) -> Move { :both(Tap { left: name, right: name }) }

test "the route to a pair is the shortest, and not the first that's listed" {
  app = outline("App", [
    screen("Home", [("Menu", "Menu"), ("Cards", "Cards")]),
    screen("Menu", [("More", "More")]),
    screen("More", [("Card", "Card")]),
    screen("Cards", [("Card", "Card")]),
    screen("Card", []),
  ])

  walk = Walk(Twins { left: app, right: app })
  expect walk.visits.size == 5
  expect walk.route_to(Pair { left: 4, right: 4 }) == [tap("Cards"), tap("Card")]
}

test "a screen is checked against each one that it can appear beside" {
  walk = Walk(Twins { left: ring("iPhone", 70), right: ring("Android", 71) })
  expect walk.visits.size == 70 * 71
  expect walk.route_to(Pair { left: 69, right: 70 }).size == 70 * 71 - 1
}

test "the walk goes no further where the apps part ways" {
  left = outline("iPhone", [screen("Code", [("OK", "Home")], kind: :identity), screen("Home", [])])
  right = outline("Android", [screen("Hello", [("OK", "Home")]), screen("Home", [])])
  expect Walk(Twins { left, right }).visits.keys() == [Pair { left: 0, right: 0 }]
}
