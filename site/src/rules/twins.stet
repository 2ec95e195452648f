// The two apps side by side: what it means to tap both at once, and what counts as a difference.
import json { Json }
import ./bridges { Bridge }
import ./flow { Flow, Screen, ScreenId }
import ./skipping { arrive, stop_after, without_skipped_ways_back }

pub type Side = left | right

pub fn Side.other(self) -> Side {
  if self == :left { :right } else { :left }
}

// The screen that each app is showing.
pub data Pair { left: ScreenId, right: ScreenId }

// `side` shows `screen`, and the other app shows `other`.
pub fn Pair.of(side: Side, screen: ScreenId, other: ScreenId) -> Pair {
  if side == :left {
    Pair { left: screen, right: other }
  } else {
    Pair { left: other, right: screen }
  }
}

pub fn Pair.on(self, side: Side) -> ScreenId {
  if side == :left { @left } else { @right }
}

// One tap, by the name that each app gives it.
pub data Tap { left: Text, right: Text }

// `side` calls it `name`, and the other app calls it `other`.
pub fn Tap.of(side: Side, name: Str, other: Str) -> Tap {
  if side == :left { Tap { left: name, right: other } } else { Tap { left: other, right: name } }
}

pub fn Tap.on(self, side: Side) -> Str {
  if side == :left { @left } else { @right }
}

// What counts as one tap of a route. On a bridge each phone makes a tap of its own, or else waits.
pub type Move = both(Tap) | apart(left: Text?, right: Text?)

pub fn Move.on(self, side: Side) -> Text? {
  match self {
    :both(tap) => Text(tap.on(side))
    :apart(left, right) => if side == :left { left } else { right }
  }
}

pub fn ends_apart(route: [Move]) -> Bool { route.last() is some(:apart(_, _)) }

// A name may be in several `pairings`, as when one app says "Continue" where the other says "Next"
// on one screen and "Proceed" on another. The `bridges` include those that are broken, and those
// whose exceptions aren't found just now.
pub data Twins { left: Flow, right: Flow, pairings: Set<Tap> = Set(), bridges: Set<Bridge> = Set() }

pub Twins is Json

pub fn Twins.flow(self, side: Side) -> edit Flow {
  if side == :left { @left } else { @right }
}

pub fn Twins.without_skipped_ways_back(self) -> Twins {
  Twins { ..self, left: without_skipped_ways_back(@left), right: without_skipped_ways_back(@right) }
}

pub fn Twins.has(self, pair: Pair) -> Bool {
  @left.screens.has(pair.left) and @right.screens.has(pair.right)
}

pub fn Twins.screen(self, side: Side, pair: Pair) -> read Screen {
  require @has(pair)

  if side == :left { @left.screens[pair.left] } else { @right.screens[pair.right] }
}

// A name that both apps use needs no pairing.
pub fn Twins.are_paired(self, left: Str, right: Str) -> Bool {
  left == right or @pairings.has(Tap { left, right })
}

pub fn Twins.opening(self) -> Pair {
  claim @has(result)

  Pair { left: arrive(@left, @left.start).screen, right: arrive(@right, @right.start).screen }
}

// Returns where a tap takes the two apps, or none if it can't be made on both.
pub fn Twins.after(self, pair: Pair, tap: Tap) -> Pair? {
  claim if result is some(next) { @has(next) }

  // A tap that both screens offer, under names that are paired, can always be made.
  claim (result is not none)
    == (@has(pair)
      and @screen(:left, pair).actions.has(tap.left)
      and @screen(:right, pair).actions.has(tap.right)
      and (tap.left == tap.right or @pairings.has(tap)))

  left = try (try @left.screens.get(pair.left)).actions.get(tap.left)
  right = try (try @right.screens.get(pair.right)).actions.get(tap.right)
  if not @are_paired(tap.left, tap.right) { return none }
  Pair { left: arrive(@left, left).screen, right: arrive(@right, right).screen }
}

// On opening and on each tap, each app follows its own link and passes over its skippable screens.
pub proof fn each_app_skips(twins: Twins, pair: Pair, tap: Tap, side: Side) {
  spec flow = twins.flow(side)

  claim twins.opening().on(side) == arrive(flow, flow.start).screen
  claim if twins.after(pair, tap) is some(next) {
    next.on(side) == arrive(flow, twins.screen(side, pair).actions[Text(tap.on(side))]).screen
  }
}

// Returns where the move that follows this route takes the apps, from the pair that it left them
// on. The phones only begin to move apart where the apps have parted ways.
pub fn Twins.after_move(self, route: [Move], pair: Pair, move: Move) -> Pair? {
  claim if result is some(next) { @has(next) }

  match move {
    :both(tap) => @after(pair, tap)
    :apart(left, right) => {
      if not @has(pair) or (not ends_apart(route) and @are_in_step(pair)) { return none }
      Pair {
        left: try stop_after(@left, pair.left, left),
        right: try stop_after(@right, pair.right, right),
      }
    }
  }
}

// Opens both apps and makes each tap in turn. It's none if one of them can't be made.
pub spec fn Twins.replay(self, route: [Move]) -> Pair? {
  claim if result is some(pair) { @has(pair) }

  last = route.last() else return @opening()
  before = route[..route.size - 1]
  @after_move(before, try @replay(before), last)
}

// Returns every tap that can be made on both screens, in the left one's order.
pub fn Twins.taps(self, pair: Pair) -> List<Tap> {
  require @has(pair)
  claim every tap: Tap { result.has(tap) == (@after(pair, tap) is not none) }

  var taps = List<Tap>()
  (lefts, rights) = (@screen(:left, pair).actions.keys(), @screen(:right, pair).actions.keys())
  for i, left in lefts {
    invariant every tap: Tap {
      taps.has(tap)
        == (lefts[..i].has(tap.left) and rights.has(tap.right) and @are_paired(tap.left, tap.right))
    }

    for j, right in rights {
      invariant every tap: Tap {
        taps.has(tap)
          == (@are_paired(tap.left, tap.right)
            and (lefts[..i].has(tap.left) and rights.has(tap.right)
              or tap.left == left and rights[..j].has(tap.right)))
      }

      if @are_paired(left, right) { taps.push(Tap { left, right }) }
    }
  }

  taps
}

// Whether one app offers this action here, and the other has nothing that's paired with it.
pub fn Twins.is_unmatched(self, pair: Pair, side: Side, name: Text) -> Bool {
  require @has(pair)

  (left, right) = (@screen(:left, pair), @screen(:right, pair))
  match side {
    :left =>
      left.actions.has(name) and not right.actions.any((other, _) => @are_paired(name, other))
    :right =>
      right.actions.has(name) and not left.actions.any((other, _) => @are_paired(other, name))
  }
}

pub fn Twins.unmatched(self, pair: Pair, side: Side) -> List<Text> {
  require @has(pair)
  claim every name: Text { result.has(name) == @is_unmatched(pair, side, name) }

  @screen(side, pair).actions.keys().filter(name => @is_unmatched(pair, side, name))
}

// This is what a real difference is. Two screens are alike if they're of the same kind, and each
// action on either one is paired with an action on the other.
pub spec fn Twins.are_alike(self, pair: Pair) -> Bool {
  left = @left.screens.get(pair.left) else return false
  right = @right.screens.get(pair.right) else return false
  left.kind == right.kind
    and (every name, _ in left.actions {
      any other, _ in right.actions { @are_paired(name, other) }
    })
    and (every name, _ in right.actions {
      any other, _ in left.actions { @are_paired(other, name) }
    })
}

pub fn Twins.differ(self, pair: Pair) -> Bool {
  require @has(pair)
  claim result == not @are_alike(pair)

  @screen(:left, pair).kind != @screen(:right, pair).kind
    or @screen(:left, pair).actions.any((name, _) => @is_unmatched(pair, :left, name))
    or @screen(:right, pair).actions.any((name, _) => @is_unmatched(pair, :right, name))
}

// How many of the actions on one side's screen are paired with an action on the other's.
pub spec fn Twins.paired_count(self, pair: Pair, side: Side) -> Int {
  require @has(pair)

  (lefts, rights) = (@screen(:left, pair).actions, @screen(:right, pair).actions)
  match side {
    :left => lefts.count((name, _) => any other, _ in rights { @are_paired(name, other) })
    :right => rights.count((name, _) => any other, _ in lefts { @are_paired(other, name) })
  }
}

// More than half of the actions on the two screens are paired, or one screen has actions and the
// other offers them all.
pub spec fn Twins.mostly_agree(self, pair: Pair) -> Bool {
  require @has(pair)

  (left, right) = (@screen(:left, pair).actions.size, @screen(:right, pair).actions.size)
  (left_paired, right_paired) = (@paired_count(pair, :left), @paired_count(pair, :right))
  2 * (left_paired + right_paired) > left + right
    or 0 < left_paired == left
    or 0 < right_paired == right
}

// Whether two screens can be taken for the same one, give or take an action. Where they can't, the
// apps have parted ways, and to go on from there would only list that one difference many times.
pub fn Twins.are_in_step(self, pair: Pair) -> Bool {
  require @has(pair)
  claim if @are_alike(pair) { result }
  claim if result { @screen(:left, pair).kind == @screen(:right, pair).kind }
  claim result
    == (@are_alike(pair)
      or @screen(:left, pair).kind == @screen(:right, pair).kind and @mostly_agree(pair))

  // Screens that differ, and have no tap in common, are never taken for the same one.
  claim if result and not @are_alike(pair) {
    any tap: Tap { @after(pair, tap) is not none }
  }

  (left, right) = (@screen(:left, pair), @screen(:right, pair))
  only_left = left.actions.count((name, _) => @is_unmatched(pair, :left, name))
  only_right = right.actions.count((name, _) => @is_unmatched(pair, :right, name))
  prove only_left == left.actions.size - @paired_count(pair, :left)
  prove only_right == right.actions.size - @paired_count(pair, :right)
  unmatched = only_left + only_right
  matched = left.actions.size + right.actions.size - unmatched
  has_only_extras = matched > 0 and min(only_left, only_right) == 0
  left.kind == right.kind and (unmatched == 0 or has_only_extras or matched > unmatched)
}
