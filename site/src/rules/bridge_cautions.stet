// What the analyst has to know about a bridge, since the walk doesn't check the screens on it.
import ./bridges { Bridge }
import ./comparison { Comparison, none_is_missed }
import ./flow { Kind, ScreenId }
import ./twins { Move, Side, Twins }
import ./walk { ends_over, keeps_in_step }

// In `passes_more`, the `screens` are all those of that kind that this app passes.
pub type BridgeCaution = broken | passes_more(side: Side, kind: Kind, screens: List<ScreenId>)

// Returns the screens of this kind on which one phone makes a tap. A screen that's tapped twice is
// still only one safeguard.
pub fn passed(twins: Twins, bridge: Bridge, side: Side, kind: Kind) -> Set<ScreenId> {
  claim every id: ScreenId {
    result.has(id)
      == (twins.flow(side).screens.get(id)?.kind == kind
        and any i in 0..bridge.taps(side).size { bridge.screen_after(side, i) == id })
  }

  var found = Set<ScreenId>()
  for i in 0..bridge.taps(side).size {
    id = bridge.screen_after(side, i)
    if twins.flow(side).screens.get(id)?.kind == kind { found.add(id) }
  }

  found
}

pub spec fn is_lopsided(twins: Twins, bridge: Bridge, caution: BridgeCaution) -> Bool {
  :passes_more(side, kind, screens) = caution else return false
  kind is :confirmation | :identity
    and screens == passed(twins, bridge, side, kind).keys()
    and screens.size > passed(twins, bridge, side.other(), kind).size
}

// This also serves for a bridge that's being made, and isn't in step yet.
pub fn safeguard_cautions(twins: Twins, bridge: Bridge) -> List<BridgeCaution> {
  claim every caution: BridgeCaution { result.has(caution) == is_lopsided(twins, bridge, caution) }

  lopsided_in(:confirmation, twins, bridge) + lopsided_in(:identity, twins, bridge)
}

fn lopsided_in(kind: Kind, twins: Twins, bridge: Bridge) -> List<BridgeCaution> {
  (left, right) = (passed(twins, bridge, :left, kind), passed(twins, bridge, :right, kind))
  if left.size > right.size { return [:passes_more(:left, kind, left.keys())] }
  if right.size > left.size { return [:passes_more(:right, kind, right.keys())] }
  []
}

// A broken bridge isn't crossed, so it passes nothing.
pub spec fn has_caution(twins: Twins, bridge: Bridge, caution: BridgeCaution) -> Bool {
  if bridge.works(twins) { is_lopsided(twins, bridge, caution) } else { caution == :broken }
}

pub fn cautions_on(twins: Twins, bridge: Bridge) -> List<BridgeCaution> {
  claim every caution: BridgeCaution { result.has(caution) == has_caution(twins, bridge, caution) }

  if bridge.works(twins) { safeguard_cautions(twins, bridge) } else { [:broken] }
}

// The bridge's exception is found, and it has this caution.
pub spec fn is_shown(comparison: Comparison, bridge: Bridge, caution: BridgeCaution) -> Bool {
  twins = comparison.walk.twins
  twins.bridges.has(bridge) and comparison.has(bridge.from) and has_caution(twins, bridge, caution)
}

// Returns the cautions that go beside this comparison's verdict, or beside a forecast of it.
pub fn bridge_cautions(comparison: Comparison) -> List<(Bridge, BridgeCaution)> {
  claim every bridge: Bridge {
    every caution: BridgeCaution {
      result.has((bridge, caution)) == is_shown(comparison, bridge, caution)
    }
  }

  twins = comparison.walk.twins
  var found = List<(Bridge, BridgeCaution)>()
  for bridge in twins.bridges {
    invariant every done: Bridge {
      every caution: BridgeCaution {
        found.has((done, caution)) == (is_shown(comparison, done, caution) and not _rest.has(done))
      }
    }

    if not comparison.has(bridge.from) { continue }
    found.append(cautions_on(twins, bridge).map(caution => (bridge, caution)))
  }

  found
}

// This is the harm that a bridge must never do. If any route at all can cross one on which an app
// passes more confirmations or more identity checks, then a caution names that app's screens.
pub proof fn no_bridge_hides_a_safeguard(
  comparison: Comparison,
  route: [Move],
  bridge: Bridge,
  side: Side,
  kind: Kind,
) {
  spec twins = comparison.walk.twins
  spec screens = passed(twins, bridge, side, kind)

  require twins.bridges.has(bridge) and ends_over(twins, route, bridge)
  require keeps_in_step(twins, route[..route.size - bridge.size()])
  require kind is :confirmation | :identity
  require screens.size > passed(twins, bridge, side.other(), kind).size

  claim bridge_cautions(comparison)
    .has((bridge, BridgeCaution.passes_more(side, kind, screens.keys())))

  none_is_missed(comparison, route[..route.size - bridge.size()], bridge.from)
}
