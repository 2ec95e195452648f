// Why a search that avoids some screens finds just those that a customer can get to.
part of flow

spec fn is_followed(flow: Flow, avoided: [ScreenId], found: Set<ScreenId>, id: ScreenId) -> Bool {
  flow.screens.get(id) is some(screen)
    and every _, to in screen.actions { avoided.has(to) or found.has(to) }
}

proof fn shows_can_avoid(
  flow: Flow,
  first: ScreenId,
  avoided: [ScreenId],
  way: Journey,
  end: ScreenId,
) {
  claim flow.can_avoid(first, avoided, end) or not flow.avoids(first, avoided, way.screens, end)
}

proof fn avoids_onward(flow: Flow, first: ScreenId, avoided: [ScreenId], id: ScreenId) {
  require flow.screens.has(id) and flow.can_avoid(first, avoided, id)
  claim every _, to in flow.screens[id].actions {
    avoided.has(to) or flow.can_avoid(first, avoided, to)
  }

  prove every way: Journey {
    every _, to in flow.screens[id].actions {
      if flow.avoids(first, avoided, way.screens, id) {
        avoided.has(to) or flow.can_avoid(first, avoided, to)
      }
    }
  } by {
    shows_can_avoid(flow, first, avoided, Journey { screens: way.screens + [id] }, to)
  }
}

proof fn finds_each_end(
  flow: Flow,
  first: ScreenId,
  avoided: [ScreenId],
  found: Set<ScreenId>,
  earlier: [ScreenId],
) {
  require avoided.has(first) or found.has(first)
  require every id in found { is_followed(flow, avoided, found, id) }
  claim every end: ScreenId {
    found.has(end) or not flow.avoids(first, avoided, earlier, end)
  }

  if not earlier.is_empty() {
    finds_each_end(flow, first, avoided, found, earlier[..earlier.size - 1])
  }
}

proof fn has_room(flow: Flow, found: Set<ScreenId>, next: ScreenId) {
  require flow.screens.has(next) and every id in found { flow.screens.has(id) }
  claim found.has(next) or found.size < flow.screens.size

  pigeonhole(found.keys(), it => it, flow.screens.keys())
}
