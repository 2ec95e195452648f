// An action that's renamed is still the same action. Rulings, bridges and pairings go by its name,
// so they have to follow it.
import ./bridges { Bridge, OwnTap }
import ./comparison { Difference }
import ./flow { Name, ScreenId }
import ./project { Project }
import ./twins { Side, Tap, Twins }
import ./walk { Step }

// One action on one screen of one app.
pub data Action { side: Side, screen: ScreenId, name: Text }

// Returns the action of this app that a difference is about: the one that only it offers, or the
// tap that leads to unlike screens.
pub fn subject(difference: Difference, side: Side) -> Action? {
  match difference.gap {
    :extra(app, name) if app == side => Action { side, screen: difference.pair.on(side), name }
    :parting(some(step), _, _) => Action {
      side,
      screen: step.from.on(side),
      name: step.tap.on(side),
    }
    else => none
  }
}

// Returns the same difference, with another name for this app's action.
pub fn with_name(difference: Difference, side: Side, name: Text) -> Difference {
  claim result.pair == difference.pair
  claim subject(result, side) == subject(difference, side).map(it => Action { ..it, name })
  claim subject(result, side.other()) == subject(difference, side.other())
  claim if subject(result, side) == subject(difference, side) { result == difference }

  Difference {
    ..difference,
    gap: match difference.gap {
      :extra(app, _) if app == side => :extra(side, name)
      :parting(some(step), left, right) =>
        :parting(Step { ..step, tap: Tap.of(side, name, step.tap.on(side.other())) }, left, right)
      else => difference.gap
    },
  }
}

// Whether an action on another of the app's screens has this one's name.
pub fn has_namesake(twins: Twins, action: Action) -> Bool {
  twins.flow(action.side).screens
    .any((id, screen) => id != action.screen and screen.actions.has(action.name))
}

// Returns what a difference was before the action was renamed. It's none if the difference is
// about the old name, which the screen no longer has.
pub spec fn formerly(difference: Difference, action: Action, new_name: Text) -> Difference? {
  about = subject(difference, action.side)
  if about == Action { ..action, name: new_name } {
    return with_name(difference, action.side, action.name)
  }

  if about == action { none } else { difference }
}

pub fn rename_action(edit project: Project, action: Action, new_name: Name) {
  spec side = action.side
  spec renamed = Action { ..action, name: new_name }
  spec before = old project

  claim succeeds
    == (before.twins.flow(side).screens.get(action.screen) is some(screen)
      and screen.actions.has(action.name)
      and (renamed == action or not screen.actions.has(new_name)))
  claim if fails { identical(project, before) }

  // The renamed action has just the rulings that it had, and so has every other action.
  claim if succeeds {
    every difference: Difference {
      project.rulings.get(difference)
        == if formerly(difference, action, new_name) is some(was) {
          before.rulings.get(was)
        } else {
          none
        }
    }
  }

  // Each bridge follows, unless its exception is dropped, and no other appears.
  claim if succeeds and renamed != action {
    (every bridge in before.twins.bridges {
      subject(bridge.from, side) == renamed
        or project.twins.bridges.has(with_new_name(bridge, action, new_name))
    })
      and every bridge in project.twins.bridges {
        any was in before.twins.bridges { bridge == with_new_name(was, action, new_name) }
      }
  }

  // A name that's new to the app gets the old one's partners, except itself. The old name keeps
  // them only while it's still used. No other pairing changes.
  claim if succeeds {
    every tap: Tap {
      (name, partner) = (tap.on(side), tap.on(side.other()))
      was_listed = before.twins.pairings.has(tap)
      project.twins.pairings.has(tap)
        == if renamed == action or has_namesake(before.twins, renamed) {
          was_listed
        } else if name == new_name {
          was_listed
            or partner != new_name and before.twins.pairings.has(Tap.of(side, action.name, partner))
        } else {
          was_listed and (name != action.name or has_namesake(before.twins, action))
        }
    }
  }

  // Whatever the rule, no other action of the app gains or loses a partner.
  claim every id, screen in before.twins.flow(side).screens {
    every tap: Tap {
      if screen.actions.has(tap.on(side))
          and Action { side, screen: id, name: tap.on(side) } != action {
        project.twins.are_paired(tap.left, tap.right)
          == before.twins.are_paired(tap.left, tap.right)
      }
    }
  }

  is_in_use = has_namesake(project.twins, Action { ..action, name: new_name })
  stays_in_use = has_namesake(project.twins, action)
  project.twins.flow(action.side).rename_action(action.screen, action.name, new_name)
  if new_name == action.name { return }

  bridges = bridges_following(project.twins.bridges, action, new_name)
  project = Project {
    twins: Twins { ..project.twins, bridges },
    rulings: following(project.rulings, action, new_name),
  }

  // A pairing holds on every screen, so a name that's in use can't be given new partners.
  if is_in_use { return }
  project.twins.pairings = passed_on(project.twins.pairings, action, new_name, stays_in_use)
}

// Moves each entry about the action to its new name. One that was already under that name is about
// an action that has gone, and mustn't pass to this one.
pub fn following<T: Copy + Equal>(
  entries: Map<Difference, T>,
  action: Action,
  new_name: Text,
) -> Map<Difference, T> {
  claim every difference: Difference {
    result.get(difference)
      == if formerly(difference, action, new_name) is some(was) { entries.get(was) } else { none }
  }

  renamed = Action { ..action, name: new_name }
  var moved = Map<Difference, T>()
  for difference, entry in entries {
    invariant every key: Difference {
      moved.get(key)
        == if formerly(key, action, new_name) is some(was) and not _rest.has(was) {
          entries.get(was)
        } else {
          none
        }
    }

    about = subject(difference, action.side)
    if about == action {
      moved[with_name(difference, action.side, new_name)] = entry
    } else if about != renamed {
      moved[difference] = entry
    }
  }

  moved
}

// The bridges of an exception that's dropped go with it.
fn bridges_following(bridges: Set<Bridge>, action: Action, new_name: Text) -> Set<Bridge> {
  renamed = Action { ..action, name: new_name }
  kept = bridges.keys().filter(bridge => subject(bridge.from, action.side) != renamed)
  Set.of(kept.map(bridge => with_new_name(bridge, action, new_name)))
}

// Returns the same bridge, with another name for the action in its difference and in its taps.
fn with_new_name(bridge: Bridge, action: Action, new_name: Text) -> Bridge {
  side = action.side
  taps = List.filled_by(bridge.taps(side).size, i => {
    tap = bridge.taps(side)[i]
    is_renamed = Action { side, screen: bridge.screen_after(side, i), name: tap.action } == action
    OwnTap { ..tap, action: if is_renamed { new_name } else { tap.action } }
  })

  is_about_it = subject(bridge.from, side) == action
  from = if is_about_it { with_name(bridge.from, side, new_name) } else { bridge.from }
  if side == :left {
    Bridge { ..bridge, from, left: taps }
  } else {
    Bridge { ..bridge, from, right: taps }
  }
}

fn passed_on(pairings: Set<Tap>, action: Action, new_name: Text, stays_in_use: Bool) -> Set<Tap> {
  spec side = action.side
  claim every tap: Tap {
    result.has(tap)
      == (pairings.has(tap) and (stays_in_use or tap.on(side) != action.name)
        or tap.on(side) == new_name
          and tap.on(side.other()) != new_name
          and pairings.has(Tap.of(side, action.name, tap.on(side.other()))))
  }

  var passed = Set<Tap>()
  for tap in pairings {
    invariant every it: Tap {
      source = Tap.of(side, action.name, it.on(side.other()))
      passed.has(it)
        == (pairings.has(it) and not _rest.has(it) and (stays_in_use or it.on(side) != action.name)
          or it.on(side) == new_name
            and it.on(side.other()) != new_name
            and pairings.has(source)
            and not _rest.has(source))
    }

    (name, partner) = (tap.on(action.side), tap.on(action.side.other()))
    if stays_in_use or name != action.name { passed.add(tap) }
    if name == action.name and partner != new_name {
      passed.add(Tap.of(action.side, new_name, partner))
    }
  }

  passed
}
