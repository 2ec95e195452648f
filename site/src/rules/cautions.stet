// Things about a screen that don't stop the comparison, but that may not be what the analyst meant.
import unicode
import ./flow { Flow, Screen, ScreenId }
import ./skipping { arrive, can_only_go_back, dismissal }
import ./twins { Side, Twins }

pub table Caution       | text: Str {
  unreachable           | "Nothing leads here from the opening screen, so it isn't compared."
  not_one_way           | "This isn't skipped, because it doesn't have exactly one action."
  no_way_back           | "This isn't skipped, because it has two actions. To skip it, pick one of them as its way back."
  not_back              | "This isn't skipped, because its way back doesn't lead to another screen that a customer must come through first, on every route here."
  endless               | "This isn't skipped, because the skippable screens after it go round in a ring."
  sounds_like_safeguard | "This is skipped, but it sounds like a confirmation or an identity check. If it is one, change its kind."
  outcome               | "This is skipped, but it's a success or an error message. {about_outcomes}"
}

pub const about_outcomes = "The page doesn't compare which taps end in that outcome. Unmarking the screen would compare them."

// These two are about a screen that's skipped, and one screen may have both.
fn Caution.is_doubt(self) -> Bool { self is :sounds_like_safeguard | :outcome }

const safeguard_words: List<Text> = [
  "approve", "authenticate", "authorise", "authorize", "biometrics", "code", "confirm",
  "confirmation", "face", "fingerprint", "identity", "otp", "passcode", "password", "pin", "sure",
  "verification", "verify",
]

// A customer can be sent to this screen, it's then passed over, and it sounds like a safeguard or
// is an outcome, as the caution says.
pub spec fn is_doubtful_skip(flow: Flow, id: ScreenId, caution: Caution) -> Bool {
  flow.screens.get(id) is some(screen)
    and flow.reachable().has(id)
    and arrive(flow, id).skipped.has(id)
    and (caution == :sounds_like_safeguard and sounds_like_safeguard(screen)
      or caution == :outcome and screen.kind is :success | :error)
}

pub fn cautions(flow: Flow) -> Set<(ScreenId, Caution)> {
  claim every id: ScreenId {
    every caution: Caution {
      (caution.is_doubt() and result.has((id, caution))) == is_doubtful_skip(flow, id, caution)
    }
  }

  reachable = flow.reachable()
  var found = Set<(ScreenId, Caution)>()
  for id, screen in flow.screens {
    invariant every done: ScreenId {
      every caution: Caution {
        (caution.is_doubt() and found.has((done, caution)))
          == (is_doubtful_skip(flow, done, caution) and not _rest.has(done))
      }
    }

    if not reachable.has(id) {
      found.add((id, :unreachable))
    } else if arrive(flow, id).skipped.has(id) {
      if sounds_like_safeguard(screen) { found.add((id, :sounds_like_safeguard)) }
      if screen.kind.is_outcome() { found.add((id, :outcome)) }
    } else if screen.is_skippable {
      found.add((id, why_not_skipped(flow, id)))
    }
  }

  found
}

// A skipped screen that sounds like a safeguard, or is an outcome. A verdict is only as good as the
// kinds and the marks that it was given, so these are shown beside it.
pub data DoubtfulSkip { side: Side, id: ScreenId, caution: Caution }

pub fn doubtful_skips(twins: Twins) -> List<DoubtfulSkip> {
  claim every skip: DoubtfulSkip {
    result.has(skip) == is_doubtful_skip(twins.flow(skip.side), skip.id, skip.caution)
  }

  // The comparison goes by kinds, so it never passes over any but an ordinary screen in silence.
  claim every side: Side {
    every id, screen in twins.flow(side).screens {
      if screen.kind != :ordinary
          and twins.flow(side).reachable().has(id)
          and arrive(twins.flow(side), id).skipped.has(id) {
        result.has(DoubtfulSkip { side, id, caution: :outcome })
      }
    }
  }

  doubtful_skips_in(twins.left, :left) + doubtful_skips_in(twins.right, :right)
}

fn doubtful_skips_in(flow: Flow, side: Side) -> List<DoubtfulSkip> {
  claim every skip: DoubtfulSkip {
    result.has(skip) == (skip.side == side and is_doubtful_skip(flow, skip.id, skip.caution))
  }

  found = cautions(flow)
  var skips = List<DoubtfulSkip>()
  for (id, caution) in found {
    invariant every skip: DoubtfulSkip {
      skips.has(skip)
        == (skip.side == side
          and is_doubtful_skip(flow, skip.id, skip.caution)
          and not _rest.has((skip.id, skip.caution)))
    }

    if caution.is_doubt() { skips.push(DoubtfulSkip { side, id, caution }) }
  }

  skips
}

// This is for a marked screen that a customer stops on.
fn why_not_skipped(flow: Flow, id: ScreenId) -> Caution {
  screen = flow.screens[id]
  if dismissal(screen) is none {
    return if screen.can_have_way_back() { :no_way_back } else { :not_one_way }
  }

  if can_only_go_back(flow, id) { :endless } else { :not_back }
}

// The rules can only protect a safeguard that's listed as one, so this looks for one that isn't.
fn sounds_like_safeguard(screen: Screen) -> Bool {
  var letters = ""
  for char in unicode.lower("{screen.title} {screen.actions.keys().join(" ")}").chars {
    letters.push_char(if unicode.is_letter(char) { char } else { ' ' })
  }

  letters.words().any(word => safeguard_words.has(Text(word)))
}
