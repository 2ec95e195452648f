// What the analyst has to know about a bridge, since the walk doesn't check the screens on it.
import ./bridges { Bridge }
import ./comparison { Comparison, none_is_missed }
import ./flow { Kind, ScreenId }
import ./twins { Move, Side, Twins }
import ./walk { ends_over, keeps_in_step }

// In `passes_more`, the `screens` are all those of that kind that this app passes.
pub type Concern = broken | passes_more(side: Side, kind: Kind, screens: List<ScreenId>)

pub data BridgeCaution { bridge: Bridge, concern: Concern }

// Returns the screens of this kind on which one phone makes a tap. A screen that's tapped twice is
// still only one safeguard.
pub fn passed(twins: Twins, bridge: Bridge, side: Side, kind: Kind) -> Set<ScreenId> {
  claim every id: ScreenId {
    result.has(id)
      == (twins.flow(side).screens.get(id)?.kind == kind
        and any i in 0..bridge.taps(side).size { bridge.screen_after(side, i) == id })
  }

  var found = Set<ScreenId>()
  for i in 0..bridge.taps(side).size {
    id = bridge.screen_after(side, i)
    if twins.flow(side).screens.get(id)?.kind == kind { found.add(id) }
  }

  found
}

pub spec fn is_lopsided(twins: Twins, bridge: Bridge, concern: Concern) -> Bool {
  :passes_more(side, kind, screens) = concern else return false
  kind is :confirmation | :identity
    and screens == passed(twins, bridge, side, kind).keys()
    and screens.size > passed(twins, bridge, side.other(), kind).size
}

// This also serves for a bridge that's being made, and isn't in step yet.
pub fn safeguard_concerns(twins: Twins, bridge: Bridge) -> List<Concern> {
  claim every concern: Concern { result.has(concern) == is_lopsided(twins, bridge, concern) }

  lopsided_in(:confirmation, twins, bridge) + lopsided_in(:identity, twins, bridge)
}

fn lopsided_in(kind: Kind, twins: Twins, bridge: Bridge) -> List<Concern> {
  (left, right) = (passed(twins, bridge, :left, kind), passed(twins, bridge, :right, kind))
  if left.size > right.size { return [:passes_more(:left, kind, left.keys())] }
  if right.size > left.size { return [:passes_more(:right, kind, right.keys())] }
  []
}

// A broken bridge isn't crossed, so it passes nothing.
pub spec fn is_concern(twins: Twins, bridge: Bridge, concern: Concern) -> Bool {
  if bridge.works(twins) { is_lopsided(twins, bridge, concern) } else { concern == :broken }
}

pub fn concerns_about(twins: Twins, bridge: Bridge) -> List<Concern> {
  claim every concern: Concern { result.has(concern) == is_concern(twins, bridge, concern) }

  if bridge.works(twins) { safeguard_concerns(twins, bridge) } else { [:broken] }
}

pub spec fn is_due(comparison: Comparison, caution: BridgeCaution) -> Bool {
  (twins, bridge) = (comparison.walk.twins, caution.bridge)
  twins.bridges.has(bridge)
    and comparison.has(bridge.from)
    and is_concern(twins, bridge, caution.concern)
}

// Returns the cautions that go beside this comparison's verdict, or beside a forecast of it.
pub fn bridge_cautions(comparison: Comparison) -> List<BridgeCaution> {
  claim every caution: BridgeCaution { result.has(caution) == is_due(comparison, caution) }

  twins = comparison.walk.twins
  var cautions = List<BridgeCaution>()
  for bridge in twins.bridges {
    invariant every it: BridgeCaution {
      cautions.has(it) == (is_due(comparison, it) and not _rest.has(it.bridge))
    }

    if not comparison.has(bridge.from) { continue }
    cautions.append(cautions_about(twins, bridge))
  }

  cautions
}

fn cautions_about(twins: Twins, bridge: Bridge) -> List<BridgeCaution> {
  claim every it: BridgeCaution {
    result.has(it) == (it.bridge == bridge and is_concern(twins, bridge, it.concern))
  }

  concerns_about(twins, bridge).map(concern => BridgeCaution { bridge, concern })
}

// This is the harm that a bridge must never do. If any route at all can cross one on which an app
// passes more confirmations or more identity checks, then a caution names that app's screens.
pub proof fn no_bridge_hides_a_safeguard(
  comparison: Comparison,
  route: [Move],
  bridge: Bridge,
  side: Side,
  kind: Kind,
) {
  spec twins = comparison.walk.twins
  spec screens = passed(twins, bridge, side, kind)

  require twins.bridges.has(bridge) and ends_over(twins, route, bridge)
  require keeps_in_step(twins, route[..route.size - bridge.size()])
  require kind is :confirmation | :identity
  require screens.size > passed(twins, bridge, side.other(), kind).size

  claim bridge_cautions(comparison)
    .has(BridgeCaution { bridge, concern: :passes_more(side, kind, screens.keys()) })

  none_is_missed(comparison, route[..route.size - bridge.size()], bridge.from)
}
