// Turns a route into what the two phones show, one frame at a time, with no screen left out.
import ./flow { Flow, ScreenId }
import ./skipping { Arrival, arrive }
import ./twins { Pair, Side, Tap, Twins }
import ./walk { Step }

// `pressed` is the action that's taken next, if there is one.
pub data Showing { screen: ScreenId, pressed: Text? = none, is_skipped: Bool = false }

// `taps` counts those that have been made. Dismissing a skippable screen isn't one.
pub data Frame { left: Showing, right: Showing, taps: Size }

pub fn Frame.on(self, side: Side) -> read Showing {
  if side == :left { @left } else { @right }
}

pub fn Frame.pair(self) -> Pair { Pair { left: @left.screen, right: @right.screen } }

pub fn Frame.is_skipping(self) -> Bool { @left.is_skipped or @right.is_skipped }

// Returns the tap that's made next on both phones, unless this frame is a notice or the last.
pub fn Frame.step(self) -> Step? {
  if @is_skipping() { return none }
  Step { from: @pair(), tap: Tap { left: try @left.pressed, right: try @right.pressed } }
}

// Returns none if the route can't be replayed, as may happen to one that was kept over an edit.
pub fn frames(twins: Twins, route: [Tap]) -> List<Frame>? {
  claim (result is none) == (twins.replay(route) is none)
  claim if result is some(all) {
    all.last() is some(last) and last.pair() == twins.replay(route)
  }

  var all = List<Frame>(), left = arrive(twins.left, twins.left.start)
  var right = arrive(twins.right, twins.right.start)
  for taps, tap in route {
    invariant twins.replay(route[..taps]) == Pair { left: left.screen, right: right.screen }

    pair = Pair { left: left.screen, right: right.screen }
    if twins.after(pair, tap) is none {
      prove every end in taps + 1..=route.size { twins.replay(route[..end]) is none }
      return none
    }

    all.append(skipping_frames(twins, left, right, taps))
    all.push(Frame {
      left: Showing { screen: pair.left, pressed: tap.left },
      right: Showing { screen: pair.right, pressed: tap.right },
      taps,
    })

    left = arrive(twins.left, twins.left.screens[pair.left].actions[tap.left])
    right = arrive(twins.right, twins.right.screens[pair.right].actions[tap.right])
  }

  all.append(skipping_frames(twins, left, right, route.size))
  all.push(Frame {
    left: Showing { screen: left.screen },
    right: Showing { screen: right.screen },
    taps: route.size,
  })

  all
}

// The app that has fewer screens to pass over waits for the other.
fn skipping_frames(twins: Twins, left: Arrival, right: Arrival, taps: Size) -> List<Frame> {
  List.filled_by(max(left.skipped.size, right.skipped.size), i => Frame {
    left: passing(twins.left, left, i),
    right: passing(twins.right, right, i),
    taps,
  })
}

fn passing(flow: Flow, arrival: Arrival, position: Int) -> Showing {
  screen = arrival.skipped.get(position) else return Showing { screen: arrival.screen }
  Showing { screen, pressed: flow.screens[screen].actions.key_at(0), is_skipped: true }
}

// Returns all that someone holding one of the phones has to press, notices included.
pub fn presses(frames: [Frame], side: Side) -> List<Text> {
  frames.filter_map(frame => frame.on(side).pressed)
}
