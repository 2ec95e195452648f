// Which difference is open, and what the two phones are showing of it.
import ./rules/comparison { Difference }
import ./rules/playback
import ./rules/twins { Move, Pair, Side }
import ./state

const frame_time = 1100ms

var chosen: Difference? = none

// A route of the analyst's own, which the phones follow in place of the finding's.
var detour: List<Move>? = none

// The phones rest on the last frame until they're moved, so that the difference shows at once.
var moved_to: Size? = none

// Why the last press on a phone did nothing.
pub var refusal: Text? = none

// If the chosen difference has gone, the shortest one takes its place.
pub live finding =
  state.findings.first_where(it => it.difference == @chosen) else state.findings.first()

pub live is_on_detour = @detour is some(taps) and playback.frames(state.twins, taps) is not none

pub live route = if @is_on_detour and @detour is some(taps) {
  taps
} else {
  @finding?.route else []
}

pub live frames = playback.frames(state.twins, @route) else panic("a finding always replays")
pub live position = min(@moved_to else @frames.size, @frames.size - 1)
pub live frame = @frames[@position]
pub live is_at_end = @position == @frames.size - 1

// An edit may change any route, so the phones go back to the end of the open finding.
task settle_after_edits {
  restart on state.twins

  return_to_finding()
}

pub fn open(difference: Difference) {
  @chosen = difference
  return_to_finding()
}

// Opens a difference on these screens if there is one, and otherwise just goes there.
pub fn show(pair: Pair) {
  if state.findings.first_where(it => it.difference.pair == pair) is some(found) {
    return open(found.difference)
  }

  return_to_finding()
  @detour = state.compared.walk.route_to(pair)
}

pub fn return_to_finding() {
  play.stop()
  (@detour, @moved_to, @refusal) = (none, none, none)
}

pub fn go_to(target: Int) {
  play.stop()
  @moved_to = target.clamp(0, @frames.size - 1)
  @refusal = none
}

// Goes to the screens that the apps stop on after so many taps.
pub fn go_to_tap(taps: Int) { go_to(@frames.find_last_where(it => it.taps <= taps) else 0) }

pub action play() {
  restart if running

  @refusal = none
  if @is_at_end { @moved_to = 0 }
  while not @is_at_end {
    await sleep(frame_time)
    @moved_to = @position + 1
  }
}

// A press on either phone moves both. One that leaves the route begins a detour.
pub fn press(side: Side, name: Str) {
  // The other phone may still be on a notice, which has to be passed before both can be tapped.
  if not @frame.on(side).is_skipped { go_to_tap(@frame.taps) }
  if @frame.on(side).pressed == name { return go_to(@position + 1) }

  tap = state.twins.taps(@frame.pair()).first_where(it => it.on(side) == name) else {
    @refusal = "{state.twins.flow(side.other()).name} has nothing here that's paired with “{name}”."
    return
  }

  next = @position + 1
  @detour = @route[..@frame.taps] + [Move.both(tap)]
  go_to(next)
}
