// An action that's renamed is still the same action. Rulings and pairings go by its name, so they
// have to follow it.
import ./comparison { Difference }
import ./flow { Name, ScreenId }
import ./project { Project }
import ./twins { Side, Tap, Twins }
import ./walk { Step }

// One action on one screen of one app.
pub data Action { side: Side, screen: ScreenId, name: Text }

// Returns the action of this app that a difference is about: the one that only it offers, or the
// tap that leads to unlike screens.
pub fn subject(difference: Difference, side: Side) -> Action? {
  match difference.gap {
    :extra(app, name) if app == side => Action { side, screen: difference.pair.on(side), name }
    :parting(some(step), _, _) => Action {
      side,
      screen: step.from.on(side),
      name: step.tap.on(side),
    }
    else => none
  }
}

// Returns the same difference, with another name for this app's action.
pub fn with_name(difference: Difference, side: Side, name: Text) -> Difference {
  claim result.pair == difference.pair
  claim subject(result, side) == subject(difference, side).map(it => Action { ..it, name })
  claim subject(result, side.other()) == subject(difference, side.other())

  Difference {
    ..difference,
    gap: match difference.gap {
      :extra(app, _) if app == side => :extra(side, name)
      :parting(some(step), left, right) =>
        :parting(Step { ..step, tap: Tap.of(side, name, step.tap.on(side.other())) }, left, right)
      else => difference.gap
    },
  }
}

// Whether an action on another of the app's screens has this one's name.
pub fn has_namesake(twins: Twins, action: Action) -> Bool {
  twins.flow(action.side).screens
    .any((id, screen) => id != action.screen and screen.actions.has(action.name))
}

pub fn rename_action(edit project: Project, action: Action, new_name: Name) {
  spec side = action.side
  spec renamed = Action { ..action, name: new_name }
  spec before = old project

  claim if fails { identical(project, before) }

  // The renamed action has just the rulings that it had, and so has every other action.
  claim if succeeds {
    every difference: Difference {
      project.rulings.get(difference)
        == if subject(difference, side) == renamed {
          before.rulings.get(with_name(difference, side, action.name))
        } else if subject(difference, side) == action {
          none
        } else {
          before.rulings.get(difference)
        }
    }
  }

  // A name that's new to the app gets the old one's partners, except itself. The old name keeps
  // them only while it's still used. No other pairing changes.
  claim if succeeds {
    every tap: Tap {
      (name, partner) = (tap.on(side), tap.on(side.other()))
      was_listed = before.twins.pairings.has(tap)
      project.twins.pairings.has(tap)
        == if renamed == action or has_namesake(before.twins, renamed) {
          was_listed
        } else if name == new_name {
          was_listed
            or partner != new_name and before.twins.pairings.has(Tap.of(side, action.name, partner))
        } else {
          was_listed and (name != action.name or has_namesake(before.twins, action))
        }
    }
  }

  // Whatever the rule, no other action of the app gains or loses a partner.
  claim every id, screen in before.twins.flow(side).screens {
    every tap: Tap {
      if screen.actions.has(tap.on(side))
          and Action { side, screen: id, name: tap.on(side) } != action {
        project.twins.are_paired(tap.left, tap.right)
          == before.twins.are_paired(tap.left, tap.right)
      }
    }
  }

  project.twins.flow(action.side).rename_action(action.screen, action.name, new_name)
}
