// Turns a route into what the two phones show, one frame at a time, with no screen left out.
import ./flow { Flow, ScreenId }
import ./skipping { Arrival, arrival_after, arrive, dismissal, way_onward }
import ./twins { Move, Pair, Side, Twins }
import ./walk { Step }

part proofs/playback

// `pressed` is the action that's taken next, if there is one.
pub data Showing { screen: ScreenId, pressed: Text? = none, is_skipped: Bool = false }

// `taps` counts those that have been made. Dismissing a skippable screen isn't one.
pub data Frame { left: Showing, right: Showing, taps: Size }

pub fn Frame.on(self, side: Side) -> read Showing {
  if side == :left { @left } else { @right }
}

pub fn Frame.pair(self) -> Pair { Pair { left: @left.screen, right: @right.screen } }

pub fn Frame.is_skipping(self) -> Bool { @left.is_skipped or @right.is_skipped }

// Returns the move of this route that's made next, unless this frame is a notice or the last.
pub fn Frame.next_move(self, route: [Move]) -> Move? {
  if @is_skipping() { none } else { route.get(@taps) }
}

// Returns that move if it's one tap on both phones.
pub fn Frame.step(self, route: [Move]) -> Step? {
  some(:both(tap)) = @next_move(route) else return none
  Step { from: @pair(), tap }
}

// A phone is either dismissing a screen that may be passed over, or on the screen where the route's
// first taps leave it. There it waits for the other phone, and then makes the route's next tap,
// if it has one.
pub spec fn is_on_route(twins: Twins, route: [Move], frame: Frame, side: Side) -> Bool {
  if frame.taps > route.size { return false }
  showing = frame.on(side)
  if showing.is_skipped {
    return way_onward(twins.flow(side), showing.screen) is not none
      and showing.pressed is not none
      and showing.pressed != twins.flow(side).screens[showing.screen].way_back
  }

  twins.replay(route[..frame.taps]) is some(pair)
    and showing.screen == pair.on(side)
    and if frame.is_skipping() or frame.taps == route.size {
      showing.pressed is none
    } else {
      showing.pressed == route[frame.taps].on(side)
    }
}

// Returns the screen that an app shows next, going by its own links alone.
pub spec fn next_screen(flow: Flow, showing: Showing) -> ScreenId? {
  name = showing.pressed else return showing.screen
  (try flow.screens.get(showing.screen)).actions.get(name)
}

// Each phone does just what its app would, and only a move of the route counts as a tap.
pub spec fn leads_on(twins: Twins, frame: Frame, next: Frame) -> Bool {
  next_screen(twins.left, frame.left) == next.left.screen
    and next_screen(twins.right, frame.right) == next.right.screen
    and next.taps == if frame.is_skipping() { frame.taps } else { frame.taps + 1 }
}

// The frames begin where the apps open, each is on the route, and each leads on to the next.
pub spec fn is_replay(twins: Twins, route: [Move], all: [Frame]) -> Bool {
  (if all.first() is some(first) {
    first.taps == 0
      and first.left.screen == twins.left.start
      and first.right.screen == twins.right.start
  })
    and (every frame in all {
      is_on_route(twins, route, frame, :left) and is_on_route(twins, route, frame, :right)
    })
    and every i in 1..all.size { leads_on(twins, all[i - 1], all[i]) }
}

// Returns none if the route can't be replayed, as may happen to one that was kept over an edit.
pub fn frames(twins: Twins, route: [Move]) -> List<Frame>? {
  claim terminates
  claim never panics
  claim (result is none) == (twins.replay(route) is none)
  claim if result is some(all) {
    all.last() is some(last) and last.pair() == twins.replay(route)
  }

  // Every frame is right, and they go on until the whole route has been played.
  claim if result is some(all) {
    is_replay(twins, route, all)
      and all.last() is some(last)
      and last.taps == route.size
      and not last.is_skipping()
  }

  // A replay never shows a confirmation or an identity check as skipped.
  claim if result is some(all) {
    every frame in all {
      every side: Side {
        if frame.on(side).is_skipped {
          twins.flow(side).screens.get(frame.on(side).screen) is some(screen)
            and screen.kind is not :confirmation | :identity
        }
      }
    }
  }

  // Nor does it ever dismiss a skipped screen by its way back.
  claim if result is some(all) {
    every frame in all {
      every side: Side {
        if frame.on(side).is_skipped {
          twins.flow(side).screens.get(frame.on(side).screen) is some(screen)
            and frame.on(side).pressed is some(action)
            and screen.way_back != action
        }
      }
    }
  }

  var all = List<Frame>(), left = arrive(twins.left, twins.left.start)
  var right = arrive(twins.right, twins.right.start)
  for taps, move in route {
    invariant twins.replay(route[..taps]) == Pair { left: left.screen, right: right.screen }
    invariant is_replay(twins, route, all) and is_ready_for(twins, all, left, right, taps)
    invariant is_arrival(twins.left, left) and is_arrival(twins.right, right)

    pair = Pair { left: left.screen, right: right.screen }
    if twins.after_move(route[..taps], pair, move) is none {
      prove every end in taps + 1..=route.size { twins.replay(route[..end]) is none }
      return none
    }

    notices = skipping_frames(twins, left, right, taps)
    proof adds_notices(twins, route, all, notices, left, right, taps)
    all.append(notices)
    all.push(Frame {
      left: Showing { screen: pair.left, pressed: move.on(:left) },
      right: Showing { screen: pair.right, pressed: move.on(:right) },
      taps,
    })

    left = arrival_after(twins.left, pair.left, move.on(:left)) else never
    right = arrival_after(twins.right, pair.right, move.on(:right)) else never
  }

  notices = skipping_frames(twins, left, right, route.size)
  proof adds_notices(twins, route, all, notices, left, right, route.size)
  all.append(notices)
  all.push(Frame {
    left: Showing { screen: left.screen },
    right: Showing { screen: right.screen },
    taps: route.size,
  })

  all
}

// The app that has fewer screens to pass over waits for the other.
fn skipping_frames(twins: Twins, left: Arrival, right: Arrival, taps: Size) -> List<Frame> {
  proved require is_arrival(twins.left, left) and is_arrival(twins.right, right)
  claim are_notices(twins, result, left, right, taps)

  List.filled_by(max(left.skipped.size, right.skipped.size), i => Frame {
    left: passing(twins.left, left, i),
    right: passing(twins.right, right, i),
    taps,
  })
}

fn passing(flow: Flow, arrival: Arrival, position: Int) -> Showing {
  proved require is_arrival(flow, arrival) and position >= 0
  claim is_passing(flow, arrival, position, result)

  screen = arrival.skipped.get(position) else return Showing { screen: arrival.screen }
  Showing { screen, pressed: dismissal(flow.screens[screen]), is_skipped: true }
}

// Returns all that someone holding one of the phones has to press, notices included.
pub fn presses(frames: [Frame], side: Side) -> List<Text> {
  frames.filter_map(frame => frame.on(side).pressed)
}

// Returns the screens that one phone has come through on a finding's route, in order.
// A phone that waits on a bridge hasn't come through the screen that it waits on.
pub fn earlier_screens(twins: Twins, route: [Move], side: Side) -> Set<ScreenId> {
  all = frames(twins, route) else panic("a finding always replays")
  passed = all.filter(it => it.taps < route.size and it.on(side).pressed is not none)
  Set.of(passed.map(it => it.on(side).screen))
}
