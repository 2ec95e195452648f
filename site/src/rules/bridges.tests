import ./cases { routes }
import ./project { Project }

test "the walk goes on from a bridge's end, and the bridge counts as its longer side" {
  project = cases.signed_in(cases.sign_in())
  expect routes(project.twins, :left) == ["", "Look, waits, Pay, Next"]
  expect routes(project.twins, :right) == ["", "Sign in, Enter PIN, Pay, Next"]
}

test "of several bridges, a route takes the one that makes it shortest" {
  long = cases.paid(Project { twins: cases.sign_in() })
  expect routes(long.twins, :left) == ["", "Look, Pay, Next, Send, Done, Pay, Next"]
  both = cases.bridged(long, 0, ["Look"], ["Sign in", "Enter PIN"])
  expect routes(both.twins, :left) == ["", "Look, waits, Pay, Next"]
}

test "a bridge isn't crossed from another tap that leads to the same screens" {
  var twins = cases.missing_passcode()
  twins.right.link(1, "Copy", 1)
  project = cases.bridged(Project { twins }, 1, ["Verify"], [])
  expect routes(project.twins, :left) == ["Show PIN", "Quick PIN", "Quick PIN, Verify"]
}

test "what's found beyond a bridge can have a bridge of its own" {
  var twins = cases.sign_in()
  twins.right.link(4, "Share", 4)
  project = cases.bridged(cases.signed_in(twins), 1, ["Send"], [])
  expect routes(project.twins, :right).last() == "Sign in, Enter PIN, Pay, Next, waits"
}

test "a bridge isn't crossed once a tap stops elsewhere, even if the apps are in step there" {
  var project = cases.signed_in(cases.sign_in())
  project.twins.left.link(0, "Look", 2)
  project.twins.right.link(1, "Enter PIN", 3)
  expect routes(project.twins, :left) == [""]
}

test "a bridge isn't crossed once it ends out of step, or a screen on it has gone" {
  var project = cases.signed_in(cases.sign_in())
  gone = each(0..3)
  if gone == 0 {
    project.twins.right.set_kind(2, :error)
  } else {
    project.twins.right.remove_screen(gone)
  }

  expect routes(project.twins, :left) == [""]
}
