// Why the frames for one tap's notices fit between those of the taps on either side.
part of playback

spec fn screen_at(arrival: Arrival, position: Int) -> ScreenId {
  arrival.skipped.get(position) else arrival.screen
}

spec fn is_arrival(flow: Flow, arrival: Arrival) -> Bool {
  every i, skipped in arrival.skipped { way_onward(flow, skipped) == screen_at(arrival, i + 1) }
}

spec fn is_passing(flow: Flow, arrival: Arrival, position: Int, showing: Showing) -> Bool {
  showing.screen == screen_at(arrival, position)
    and next_screen(flow, showing) == screen_at(arrival, position + 1)
    and showing.is_skipped == (position < arrival.skipped.size)
    and showing.is_skipped == (showing.pressed is not none)
    and (not showing.is_skipped or showing.pressed != flow.screens.get(showing.screen)?.way_back)
}

spec fn are_notices(
  twins: Twins,
  notices: [Frame],
  left: Arrival,
  right: Arrival,
  taps: Int,
) -> Bool {
  notices.size == max(left.skipped.size, right.skipped.size) and every i, frame in notices {
    frame.taps == taps
      and is_passing(twins.left, left, i, frame.left)
      and is_passing(twins.right, right, i, frame.right)
  }
}

// The frame that comes after these has to show these two screens, after so many taps.
spec fn goes_on_to(twins: Twins, all: [Frame], left: ScreenId, right: ScreenId, taps: Int) -> Bool {
  last =
    all.last() else return taps == 0 and left == twins.left.start and right == twins.right.start
  next_screen(twins.left, last.left) == left
    and next_screen(twins.right, last.right) == right
    and taps == if last.is_skipping() { last.taps } else { last.taps + 1 }
}

spec fn is_ready_for(twins: Twins, all: [Frame], left: Arrival, right: Arrival, taps: Int) -> Bool {
  goes_on_to(twins, all, screen_at(left, 0), screen_at(right, 0), taps)
}

proof fn adds_notices(
  twins: Twins,
  route: [Move],
  all: [Frame],
  notices: [Frame],
  left: Arrival,
  right: Arrival,
  taps: Int,
) {
  require 0 <= taps <= route.size
  require twins.replay(route[..taps]) == Pair { left: left.screen, right: right.screen }
  require is_replay(twins, route, all) and is_ready_for(twins, all, left, right, taps)
  require is_arrival(twins.left, left) and is_arrival(twins.right, right)
  require are_notices(twins, notices, left, right, taps)
  claim is_replay(twins, route, all + notices)
  claim goes_on_to(twins, all + notices, left.screen, right.screen, taps)
}
