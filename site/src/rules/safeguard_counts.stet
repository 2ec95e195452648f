// How few safeguards a customer can pass on the way from opening an app to each of its screens.
import ./flow { Flow, Journey, Kind, ScreenId }

part proofs/safeguard_counts

// A confirmation doesn't make up for an identity check, or the other way round, so each kind is
// counted by itself too.
pub type Counted = both | confirmations | identity_checks

table is_counted(counted: Counted, kind: Kind) -> Bool {
  :both or :confirmations   | :confirmation => true
  :both or :identity_checks | :identity     => true
  _                         | _             => false
}

// Returns how many safeguards a journey passes on its way from the opening screen to `end`, or none
// if the app has no such journey.
pub spec fn safeguards_passed(
  flow: Flow,
  counted: Counted,
  earlier: [ScreenId],
  end: ScreenId,
) -> Int? {
  last = earlier.last() else return if end == flow.start { 0 } else { none }
  screen = try flow.screens.get(last)
  if not screen.actions.values().has(end) { return none }
  passed = try safeguards_passed(flow, counted, earlier[..earlier.size - 1], last)
  if is_counted(counted, screen.kind) { passed + 1 } else { passed }
}

pub spec fn can_reach(flow: Flow, counted: Counted, end: ScreenId) -> Bool {
  any way: Journey {
    safeguards_passed(flow, counted, way.screens, end) is not none
  }
}

pub spec fn can_reach_past(flow: Flow, counted: Counted, end: ScreenId, at_most: Int) -> Bool {
  any way: Journey {
    safeguards_passed(flow, counted, way.screens, end) is some(passed) and passed <= at_most
  }
}

// However a customer now gets to a screen that they could get to before, there was already a way
// there that passed no more safeguards.
pub spec fn has_no_new_shortcut(before: Flow, after: Flow, counted: Counted) -> Bool {
  every way: Journey {
    every end, _ in after.screens {
      if safeguards_passed(after, counted, way.screens, end) is some(passed)
          and can_reach(before, counted, end) {
        can_reach_past(before, counted, end, passed)
      }
    }
  }
}

// Whether some screen can be reached past fewer confirmations than before, fewer identity checks,
// or fewer of the two together.
pub fn lowers_count(before: Flow, after: Flow) -> Bool {
  claim result or every counted: Counted { has_no_new_shortcut(before, after, counted) }

  Counted.all.any(counted => lowers_count_of(counted, before, after))
}

fn lowers_count_of(counted: Counted, before: Flow, after: Flow) -> Bool {
  claim result or has_no_new_shortcut(before, after, counted)

  needed = safeguards_needed(before, counted)
  safeguards_needed(after, counted)
    .any((id, count) => needed.get(id) is some(old_count) and count < old_count)
}

pub fn in_reach(flow: Flow) -> List<ScreenId> {
  claim every id: ScreenId { result.has(id) == can_reach(flow, :both, id) }

  safeguards_needed(flow, :both).keys()
}

// Returns the fewest of the counted safeguards that come before each screen.
fn safeguards_needed(flow: Flow, counted: Counted) -> Map<ScreenId, Int> {
  claim every id, count in result { can_reach_past(flow, counted, id, count) }
  claim every way: Journey {
    every end, _ in flow.screens { is_bounded(flow, counted, result, way.screens, end) }
  }

  var fewest = Map<ScreenId, Int>(), queue = Deque<ScreenId>()
  fewest[flow.start] = 0
  queue.push_back(flow.start)
  proof opening_is_reached(flow, counted)
  while queue.pop_front() is some(id) {
    invariant fewest.get(flow.start) is some(opening) and opening <= 0
    invariant every waiting in queue.items() { fewest.has(waiting) }
    invariant every seen, passed in fewest {
      flow.screens.has(seen) and can_reach_past(flow, counted, seen, passed)
    }

    invariant every seen, _ in fewest {
      queue.items().has(seen) or is_passed_on(flow, counted, fewest, seen)
    }

    spec at_id = fewest[id]
    screen = flow.screens[id]
    count = fewest[id] + if is_counted(counted, screen.kind) { 1 } else { 0 }
    proof reaches_onward(flow, counted, id, at_id)
    for _, next in screen.actions {
      invariant fewest.get(flow.start) is some(opening) and opening <= 0
      invariant fewest.get(id) == at_id
      invariant every waiting in queue.items() { fewest.has(waiting) }
      invariant every seen, passed in fewest {
        flow.screens.has(seen) and can_reach_past(flow, counted, seen, passed)
      }

      invariant every seen, _ in fewest {
        seen == id or queue.items().has(seen) or is_passed_on(flow, counted, fewest, seen)
      }

      invariant every done, to in screen.actions {
        _rest.has(done) or fewest.get(to) is some(there) and there <= count
      }

      if fewest.get(next) is some(known) and known <= count { continue }
      fewest[next] = count
      queue.push_back(next)
    }
  }

  prove every way: Journey {
    every end, _ in flow.screens { is_bounded(flow, counted, fewest, way.screens, end) }
  } by {
    bounds_each_journey(flow, counted, fewest, way.screens)
  }

  fewest
}
