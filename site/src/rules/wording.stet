// A difference or a bridge, in words.
import ./bridge_cautions { BridgeCaution }
import ./bridges { Bridge }
import ./comparison { Difference }
import ./flow { Kind }
import ./twins { Side, Twins }
import ./walk { Step }

// Goes with the verdict that the flows are equivalent.
pub const about_titles = "Titles aren't compared."

// Whether one app has a confirmation or an identity check that the other doesn't have here.
pub fn concerns_safeguard(difference: Difference) -> Bool {
  :parting(_, left, right) = difference.gap else return false
  left != right and (left.is_safeguard() or right.is_safeguard())
}

// In a `team`'s list, a tap goes by that team's name for it.
pub fn headline(twins: Twins, difference: Difference, team: Side? = none) -> Text {
  match difference.gap {
    :extra(side, action) => "Only {twins.flow(side).name} offers “{action}”"
    :parting(by, left, right) => {
      if left.is_safeguard() and not right.is_safeguard() {
        return only_asks(twins, :left, left, by, team)
      }

      if right.is_safeguard() and not left.is_safeguard() {
        return only_asks(twins, :right, right, by, team)
      }

      step = by else return "The apps open on different screens"
      "“{step.tap.on(team else :left)}” leads to different screens"
    }
  }
}

fn only_asks(twins: Twins, side: Side, kind: Kind, by: Step?, team: Side?) -> Text {
  what = if kind == :identity { "checks identity" } else { "asks to confirm" }
  moment = if by is some(step) { "after “{step.tap.on(team else side)}”" } else { "on opening" }
  "Only {twins.flow(side).name} {what} {moment}"
}

pub fn explanation(twins: Twins, difference: Difference) -> Text {
  match difference.gap {
    :extra(side, _) => {
      (here, there) = (place(twins, difference, side), place(twins, difference, side.other()))
      "It's on {here}, and nothing on {there} is paired with it."
    }
    :parting(_, left_kind, right_kind) => {
      (left, right) = (shows(twins, difference, :left), shows(twins, difference, :right))
      if left_kind == right_kind { return "{left} and {right}, which offer different actions." }
      "{left}, {left_kind.phrase}. {right}, {right_kind.phrase}."
    }
  }
}

fn place(twins: Twins, difference: Difference, side: Side) -> Text {
  "“{twins.screen(side, difference.pair).title}” in {twins.flow(side).name}"
}

fn shows(twins: Twins, difference: Difference, side: Side) -> Text {
  "{twins.flow(side).name} shows “{twins.screen(side, difference.pair).title}”"
}

pub fn own_taps(twins: Twins, bridge: Bridge, side: Side) -> Text {
  (app, taps) = (twins.flow(side).name, bridge.taps(side))
  if taps.is_empty() { return "{app} stays put" }
  "{app}: {taps.map(tap => tap.action).join(" → ")}"
}

pub fn both_taps(twins: Twins, bridge: Bridge) -> Text {
  "{own_taps(twins, bridge, :left)}. {own_taps(twins, bridge, :right)}."
}

pub fn bridge_caution(twins: Twins, bridge: Bridge, caution: BridgeCaution) -> Text {
  :passes_more(side, kind, screens) =
    caution else return "This bridge is broken, and isn't crossed. {why_broken(twins, bridge)}"

  (flow, other) = (twins.flow(side), twins.flow(side.other()))
  what = if kind == :identity { "identity checks" } else { "confirmations" }
  titles = screens.map(id => "“{flow.screens[id].title}”").join(", ")
  "On this bridge, {flow.name} passes more {what} than {other.name}: {titles}."
}

fn why_broken(twins: Twins, bridge: Bridge) -> Text {
  for side in Side.all {
    flow = twins.flow(side)
    stray = bridge.stray_tap(flow, side) else continue
    tap = "“{stray.action}” in {flow.name}"
    stop =
      flow.screens.get(stray.stop) else return "{tap} stopped on a screen that has been deleted."
    return "{tap} no longer stops on “{stop.title}”."
  }

  "It no longer ends in step."
}
