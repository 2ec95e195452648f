import ./cases
import ./outline { screen }
import ./project { Project }

fn cautions_of(twins: Twins, iphone: [Text], android: [Text]) -> List<BridgeCaution> {
  project = cases.bridged(Project { twins }, 0, iphone, android)
  bridge_cautions(Comparison(project.twins)).map(it => it.1)
}

test "a confirmation doesn't make up for an identity check, so each app gets a caution" {
  home = screen("Home", [])
  twins = cases.apps(
    [screen("Face ID", [("Look", "Home")], kind: :identity), home],
    [screen("Sure?", [("Yes", "Home")], kind: :confirmation), home],
  )

  expect cautions_of(twins, ["Look"], ["Yes"])
    == [:passes_more(:right, :confirmation, [0]), :passes_more(:left, :identity, [0])]
}

test "two taps on one identity check don't make up for a second check" {
  home = screen("Home", [])
  twins = cases.apps(
    [screen("Code", [("Resend", "Code"), ("Verify", "Home")], kind: :identity), home],
    [
      screen("PIN", [("Enter", "Face")], kind: :identity),
      screen("Face", [("Look", "Home")], kind: :identity),
      home,
    ],
  )

  expect cautions_of(twins, ["Resend", "Verify"], ["Enter", "Look"])
    == [:passes_more(:right, :identity, [0, 1])]
}

test "a safeguard that a bridge only ends on isn't passed" {
  code = screen("Code", [], kind: :identity)
  twins = cases.apps([code], [screen("Welcome", [("Sign in", "Code")]), code])
  expect cautions_of(twins, [], ["Sign in"]).is_empty()
}
