import ./flow { Kind, Name }
import ./outline { notice, outline, screen }

const home = Pair { left: 0, right: 0 }

// Each app has one screen, whose actions all lead back to it.
fn offering(left: [Name], right: [Name], right_kind: Kind = :ordinary) -> Twins {
  Twins {
    left: outline("iPhone", [screen("Home", left.map(name => (name, "Home")))]),
    right: outline("Android", [
      screen("Home", right.map(name => (name, "Home")), kind: right_kind),
    ]),
  }
}

test "a tap needs the same name on both sides, or a pairing" {
  var twins = offering(["Back", "Continue"], ["Next", "Back"])
  expect twins.taps(home) == [Tap { left: "Back", right: "Back" }]
  expect twins.unmatched(home, :left) == ["Continue"] and twins.unmatched(home, :right) == ["Next"]

  twins.pairings.add(Tap { left: "Continue", right: "Next" })
  expect twins.taps(home).map(tap => tap.right) == ["Back", "Next"]
  expect twins.unmatched(home, :left).is_empty() and twins.unmatched(home, :right).is_empty()
}

test "a pairing doesn't work the other way round" {
  var twins = offering(["Continue"], ["Next"])
  twins.pairings.add(Tap { left: "Next", right: "Continue" })
  expect twins.after(home, Tap { left: "Continue", right: "Next" }) is none
}

test "each app passes over its own notices, on opening and after a tap" {
  twins = Twins {
    left: outline("iPhone", [notice("Hello", "OK", "Home"), screen("Home", [("Pay", "Home")])]),
    right: outline("Android", [screen("Home", [("Pay", "Tip")]), notice("Tip", "OK", "Home")]),
  }

  expect twins.opening() == Pair { left: 1, right: 0 }
  expect twins.after(twins.opening(), Tap { left: "Pay", right: "Pay" }) == twins.opening()
}

test "screens are in step if they're of one kind and mostly agree" {
  expect offering([], []).are_in_step(home)
  expect offering(["Done"], ["Done", "Share", "Repeat", "Print"]).are_in_step(home)
  expect offering(["Pay", "Cards", "Help"], ["Pay", "Cards", "Offers"]).are_in_step(home)
  expect not offering(["Back", "Continue"], ["Back", "Choose"]).are_in_step(home)
  expect not offering([], ["Done"]).are_in_step(home)
  expect not offering(["Done"], ["Done"], right_kind: :error).are_in_step(home)
}

test "screens part ways once half of their actions have no partner" {
  expect offering(["A", "B", "C"], ["A", "B", "X", "Y"]).are_in_step(home)  // 3 of 7 have none.
  expect not offering(["A", "B", "C", "D"], ["A", "B", "X", "Y"]).are_in_step(home)  // 4 of 8.
}

test "each of a name's partners counts as paired" {
  var twins = offering(["Continue", "Help"], ["Next", "Proceed", "Offers"])
  twins.pairings.add(Tap { left: "Continue", right: "Next" })
  expect not twins.are_in_step(home)
  twins.pairings.add(Tap { left: "Continue", right: "Proceed" })
  expect twins.are_in_step(home)
}
