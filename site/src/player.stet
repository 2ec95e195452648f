// Which difference is open, and what the two phones are showing of it.
import ./rules/bridges { Bridge }
import ./rules/comparison { Difference }
import ./rules/playback { Frame, Showing }
import ./rules/twins { Move, Pair, Side }
import ./state

const frame_time = 1100ms

var chosen: Difference? = none

// A route of the analyst's own, which the phones follow in place of the finding's.
var detour: List<Move>? = none

// The phones rest on the last frame until they're moved, so that the difference shows at once.
var moved_to: Size? = none

// The taps so far of a bridge that's being made.
var begun: Bridge? = none

// Why the last press on a phone did nothing.
pub var refusal: Text? = none

// If the chosen difference has gone, the shortest one takes its place.
pub live finding =
  state.findings.first_where(it => it.difference == @chosen) else state.findings.first()

// A bridge can only be made from the open difference, while that's an exception.
pub live draft = if @begun is some(bridge)
    and @finding?.difference == bridge.from
    and state.rulings.get(bridge.from) is some(:exception(_))
    and state.twins.has(bridge.end()) {
  bridge
} else {
  none
}

pub live is_on_detour = @detour is some(taps) and playback.frames(state.twins, taps) is not none

pub live route = if @is_on_detour and @detour is some(taps) {
  taps
} else {
  @finding?.route else []
}

pub live frames = playback.frames(state.twins, @route) else panic("a finding always replays")
pub live position = min(@moved_to else @frames.size, @frames.size - 1)
pub live is_at_end = @position == @frames.size - 1

pub live frame = if @draft is some(bridge) {
  Frame {
    left: Showing { screen: bridge.end().left },
    right: Showing { screen: bridge.end().right },
    taps: @route.size,
  }
} else {
  @frames[@position]
}

// An edit may change any route, so the phones go back to the end of the open finding.
task settle_after_edits {
  restart on state.twins

  return_to_finding()
}

// Taps that have lost their exception mustn't come back with it.
task drop_lapsed_draft {
  run while @begun is not none and @draft is none

  @begun = none
}

pub fn open(difference: Difference) {
  @chosen = difference
  return_to_finding()
}

// Opens a difference on these screens if there is one, and otherwise just goes there.
pub fn show(pair: Pair) {
  if state.findings.first_where(it => it.difference.pair == pair) is some(found) {
    return open(found.difference)
  }

  return_to_finding()
  @detour = state.compared.walk.route_to(pair)
}

pub fn return_to_finding() {
  play.stop()
  (@detour, @moved_to, @refusal, @begun) = (none, none, none, none)
}

pub fn begin_bridge(difference: Difference) {
  open(difference)
  @begun = Bridge { from: difference }
}

pub fn take_back(side: Side) {
  if edit @begun is some(bridge) { _ = bridge.taps(side).pop() }
}

pub fn go_to(target: Int) {
  play.stop()
  @moved_to = target.clamp(0, @frames.size - 1)
  @refusal = none
}

// Goes to the screens that the apps stop on after so many taps.
pub fn go_to_tap(taps: Int) { go_to(@frames.find_last_where(it => it.taps <= taps) else 0) }

pub action play() {
  restart if running

  @refusal = none
  if @is_at_end { @moved_to = 0 }
  while not @is_at_end {
    await sleep(frame_time)
    @moved_to = @position + 1
  }
}

// A press on either phone moves both, unless a bridge is being made. One that leaves the route
// begins a detour.
pub fn press(side: Side, name: Str) {
  if edit @begun is some(bridge) { return bridge.press(state.twins, side, name) }

  // The other phone may still be on a notice, which has to be passed before both can be tapped.
  if not @frame.on(side).is_skipped { go_to_tap(@frame.taps) }
  if @frame.on(side).pressed == name { return go_to(@position + 1) }

  // Any other button on a skipped screen is its way back, which no route takes.
  if @frame.on(side).is_skipped {
    play.stop()
    title = state.twins.screen(side, @frame.pair()).title
    @refusal = "“{title}” is skipped, so its way back, “{name}”, isn't followed."
    return
  }

  tap = state.twins.taps(@frame.pair()).first_where(it => it.on(side) == name) else {
    @refusal = "{state.twins.flow(side.other()).name} has nothing here that's paired with “{name}”."
    return
  }

  next = @position + 1
  @detour = @route[..@frame.taps] + [Move.both(tap)]
  go_to(next)
}
