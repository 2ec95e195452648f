// The taps that lead the apps back into step, from an exception where they part ways.
import ./comparison { Difference }
import ./flow { Flow, ScreenId }
import ./skipping { stop_after }
import ./twins { Move, Pair, Side, Twins }
import ./walk { Step }

// A tap on one phone, and the screen that it stopped on when it was made.
pub data OwnTap { action: Text, stop: ScreenId }

pub data Bridge { from: Difference, left: List<OwnTap> = [], right: List<OwnTap> = [] }
  where from.gap is :parting(_, _, _), "doesn't begin where the apps part ways"

pub fn Bridge.taps(self, side: Side) -> edit List<OwnTap> {
  if side == :left { @left } else { @right }
}

// How many taps it counts as.
pub fn Bridge.size(self) -> Size { max(@left.size, @right.size) }

// Returns the tap on which the apps part ways, or none if that's how they open.
pub fn Bridge.by(self) -> Step? {
  if @from.gap is :parting(by, _, _) { by } else { none }
}

// A phone that has made all of its taps waits where the last one stopped.
pub fn Bridge.screen_after(self, side: Side, count: Size) -> ScreenId {
  made = min(count, @taps(side).size)
  if made == 0 { @from.pair.on(side) } else { @taps(side)[made - 1].stop }
}

pub fn Bridge.pair_after(self, count: Size) -> Pair {
  Pair { left: @screen_after(:left, count), right: @screen_after(:right, count) }
}

pub fn Bridge.end(self) -> Pair { @pair_after(@size()) }

pub fn Bridge.move_at(self, position: Size) -> Move {
  :apart(@left.get(position)?.action, @right.get(position)?.action)
}

pub fn Bridge.moves(self) -> List<Move> { List.filled_by(@size(), i => @move_at(i)) }

// Returns the first of a phone's taps that no longer stops on the screen that it did.
pub fn Bridge.stray_tap(self, flow: Flow, side: Side) -> OwnTap? {
  claim (result is none) == every i, tap in @taps(side) {
    stop_after(flow, @screen_after(side, i), tap.action) == tap.stop
  }

  for i, tap in @taps(side) {
    if stop_after(flow, @screen_after(side, i), tap.action) != tap.stop { return tap }
  }

  none
}

// A bridge that doesn't work is broken.
pub fn Bridge.works(self, twins: Twins) -> Bool {
  @stray_tap(twins.left, :left) is none
    and @stray_tap(twins.right, :right) is none
    and twins.has(@end())
    and twins.are_in_step(@end())
}

// Whether the apps still part ways just as the bridge's exception says, reachable or not.
pub fn Bridge.has_its_parting(self, twins: Twins) -> Bool {
  :parting(by, left, right) = @from.gap else return false
  pair = @from.pair
  comes_there = if by is some(step) {
    twins.after(step.from, step.tap) == pair and twins.are_in_step(step.from)
  } else {
    twins.opening() == pair
  }

  comes_there
    and not twins.are_in_step(pair)
    and twins.screen(:left, pair).kind == left
    and twins.screen(:right, pair).kind == right
}

// Makes a tap on one phone, at the end of a bridge that's being made. It does nothing unless that
// phone's screen has the action.
pub fn Bridge.press(edit self, twins: Twins, side: Side, action: Text) {
  stop = stop_after(twins.flow(side), @end().on(side), action) else return
  @taps(side).push(OwnTap { action, stop })
}
