// Things about a screen that don't stop the comparison, but that may not be what the analyst meant.
import unicode
import ./flow { Flow, Screen, ScreenId }
import ./skipping { arrive, can_only_go_back, dismissal }
import ./twins { Side, Twins }

pub table Caution       | text: Str {
  unreachable           | "Nothing leads here from the opening screen, so it isn't compared."
  not_one_way           | "This isn't skipped, because it doesn't have exactly one action."
  no_way_back           | "This isn't skipped, because it has two actions. To skip it, pick one of them as its way back."
  not_back              | "This isn't skipped, because its way back doesn't lead to another screen that a customer must come through first, on every route here."
  endless               | "This isn't skipped, because the skippable screens after it go round in a ring."
  sounds_like_safeguard | "This is skipped, but it sounds like a confirmation or an identity check. If it is one, change its kind."
}

const safeguard_words: List<Text> = [
  "approve", "authenticate", "authorise", "authorize", "biometrics", "code", "confirm",
  "confirmation", "face", "fingerprint", "identity", "otp", "passcode", "password", "pin", "sure",
  "verification", "verify",
]

// A customer can be sent to this screen, it's then passed over, and it sounds like a safeguard.
pub spec fn is_doubtful_skip(flow: Flow, id: ScreenId) -> Bool {
  flow.screens.get(id) is some(screen)
    and flow.reachable().has(id)
    and arrive(flow, id).skipped.has(id)
    and sounds_like_safeguard(screen)
}

pub fn cautions(flow: Flow) -> Map<ScreenId, Caution> {
  claim every id: ScreenId {
    (result.get(id) is some(:sounds_like_safeguard)) == is_doubtful_skip(flow, id)
  }

  reachable = flow.reachable()
  var found = Map<ScreenId, Caution>()
  for id, _ in flow.screens {
    invariant every done: ScreenId {
      (found.get(done) is some(:sounds_like_safeguard))
        == (is_doubtful_skip(flow, done) and not _rest.has(done))
    }

    if not reachable.has(id) {
      found[id] = :unreachable
    } else if about_skipping(flow, id) is some(caution) {
      found[id] = caution
    }
  }

  found
}

// A skipped screen that sounds like a safeguard. A verdict is only as good as the kinds that it was
// given, so these are shown beside it.
pub data DoubtfulSkip { side: Side, id: ScreenId }

pub fn doubtful_skips(twins: Twins) -> List<DoubtfulSkip> {
  claim every skip: DoubtfulSkip {
    result.has(skip) == is_doubtful_skip(twins.flow(skip.side), skip.id)
  }

  // The comparison goes by kinds, so it never passes over any but an ordinary screen in silence.
  claim every side: Side {
    every id, screen in twins.flow(side).screens {
      if screen.kind != :ordinary
          and twins.flow(side).reachable().has(id)
          and arrive(twins.flow(side), id).skipped.has(id) {
        any skip in result { skip.side == side and skip.id == id }
      }
    }
  }

  doubtful_skips_in(twins.left, :left) + doubtful_skips_in(twins.right, :right)
}

fn doubtful_skips_in(flow: Flow, side: Side) -> List<DoubtfulSkip> {
  claim every skip: DoubtfulSkip {
    result.has(skip) == (skip.side == side and is_doubtful_skip(flow, skip.id))
  }

  found = cautions(flow)
  var skips = List<DoubtfulSkip>()
  for id, caution in found {
    invariant every skip: DoubtfulSkip {
      skips.has(skip)
        == (skip.side == side and is_doubtful_skip(flow, skip.id) and not _rest.has(skip.id))
    }

    if caution == :sounds_like_safeguard { skips.push(DoubtfulSkip { side, id }) }
  }

  skips
}

fn about_skipping(flow: Flow, id: ScreenId) -> Caution? {
  screen = flow.screens[id]
  if not screen.is_skippable { return none }
  if dismissal(screen) is none {
    return if screen.can_have_way_back() { :no_way_back } else { :not_one_way }
  }

  if not can_only_go_back(flow, id) { return :not_back }
  if arrive(flow, id).skipped.is_empty() { return :endless }
  if sounds_like_safeguard(screen) { :sounds_like_safeguard } else { none }
}

// The rules can only protect a safeguard that's listed as one, so this looks for one that isn't.
fn sounds_like_safeguard(screen: Screen) -> Bool {
  var letters = ""
  for char in unicode.lower("{screen.title} {screen.actions.keys().join(" ")}").chars {
    letters.push_char(if unicode.is_letter(char) { char } else { ' ' })
  }

  letters.words().any(word => safeguard_words.has(Text(word)))
}
