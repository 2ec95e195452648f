// Things about a screen that don't stop the comparison, but that may not be what the analyst meant.
import unicode
import ./flow { Flow, Screen, ScreenId }
import ./skipping { arrive, can_only_go_back, dismissal }
import ./twins { Side, Twins }

pub type ScreenCaution = unreachable | not_skipped(WhyNotSkipped) | doubtful_skip(Doubt)

pub fn ScreenCaution.text(self) -> Text {
  match self {
    :unreachable => "Nothing leads here from the opening screen, so it isn't compared."
    :not_skipped(why) => "This isn't skipped, because {why.text}"
    :doubtful_skip(doubt) => "This is skipped, but {doubt.text}"
  }
}

// Why a customer stops on a marked screen.
pub table WhyNotSkipped   | text: Str {
  wrong_action_count      | "it doesn't have exactly one action."
  way_back_not_chosen     | "it has two actions. To skip it, pick one of them as its way back."
  way_back_goes_elsewhere | "its way back doesn't lead to another screen that a customer must come through first, on every route here."
  leads_into_ring         | "the skippable screens after it go round in a ring."
}

// Why a skipped screen may matter after all. One screen may have both.
pub table Doubt         | text: Str {
  sounds_like_safeguard | "it sounds like a confirmation or an identity check. If it is one, change its kind."
  outcome               | "it's a success or an error message. {about_outcomes}"
}

pub const about_outcomes = "The page doesn't compare which taps end in that outcome. Unmarking the screen would compare them."

const safeguard_words: List<Text> = [
  "approve", "authenticate", "authorise", "authorize", "biometrics", "code", "confirm",
  "confirmation", "face", "fingerprint", "identity", "otp", "passcode", "password", "pin", "sure",
  "verification", "verify",
]

// A customer can be sent to this screen, it's then passed over, and it sounds like a safeguard or
// is an outcome, as the doubt says.
pub spec fn is_doubtful_skip(flow: Flow, id: ScreenId, doubt: Doubt) -> Bool {
  flow.screens.get(id) is some(screen)
    and flow.reachable().has(id)
    and arrive(flow, id).skipped.has(id)
    and (doubt == :sounds_like_safeguard and sounds_like_safeguard(screen)
      or doubt == :outcome and screen.kind is :success | :error)
}

// Returns the cautions that the Screens tab has, in the order of its screens.
pub fn screen_cautions(flow: Flow) -> List<(ScreenId, ScreenCaution)> {
  claim every id: ScreenId {
    every doubt: Doubt {
      result.has((id, ScreenCaution.doubtful_skip(doubt))) == is_doubtful_skip(flow, id, doubt)
    }
  }

  reachable = flow.reachable()
  var found = List<(ScreenId, ScreenCaution)>()
  for id, screen in flow.screens {
    invariant every done: ScreenId {
      every doubt: Doubt {
        found.has((done, ScreenCaution.doubtful_skip(doubt)))
          == (is_doubtful_skip(flow, done, doubt) and not _rest.has(done))
      }
    }

    if not reachable.has(id) {
      found.push((id, :unreachable))
    } else if arrive(flow, id).skipped.has(id) {
      if sounds_like_safeguard(screen) { found.push((id, :doubtful_skip(:sounds_like_safeguard))) }
      if screen.kind.is_outcome() { found.push((id, :doubtful_skip(:outcome))) }
    } else if screen.is_skippable {
      found.push((id, :not_skipped(why_not_skipped(flow, id))))
    }
  }

  found
}

// A skipped screen that sounds like a safeguard, or is an outcome. A verdict is only as good as the
// kinds and the marks that it was given, so these are shown beside it.
pub data DoubtfulSkip { side: Side, id: ScreenId, doubt: Doubt }

pub fn doubtful_skips(twins: Twins) -> List<DoubtfulSkip> {
  claim every skip: DoubtfulSkip {
    result.has(skip) == is_doubtful_skip(twins.flow(skip.side), skip.id, skip.doubt)
  }

  // The comparison goes by kinds, so it never passes over any but an ordinary screen in silence.
  claim every side: Side {
    every id, screen in twins.flow(side).screens {
      if screen.kind != :ordinary
          and twins.flow(side).reachable().has(id)
          and arrive(twins.flow(side), id).skipped.has(id) {
        result.has(DoubtfulSkip { side, id, doubt: :outcome })
      }
    }
  }

  doubtful_skips_in(twins.left, :left) + doubtful_skips_in(twins.right, :right)
}

fn doubtful_skips_in(flow: Flow, side: Side) -> List<DoubtfulSkip> {
  claim every skip: DoubtfulSkip {
    result.has(skip) == (skip.side == side and is_doubtful_skip(flow, skip.id, skip.doubt))
  }

  found = screen_cautions(flow)
  var skips = List<DoubtfulSkip>()
  for i, (id, caution) in found {
    invariant every skip: DoubtfulSkip {
      skips.has(skip)
        == (skip.side == side
          and found[..i].has((skip.id, ScreenCaution.doubtful_skip(skip.doubt))))
    }

    if caution is :doubtful_skip(doubt) { skips.push(DoubtfulSkip { side, id, doubt }) }
  }

  skips
}

fn why_not_skipped(flow: Flow, id: ScreenId) -> WhyNotSkipped {
  screen = flow.screens[id]
  if dismissal(screen) is none {
    return if screen.can_have_way_back() { :way_back_not_chosen } else { :wrong_action_count }
  }

  if can_only_go_back(flow, id) { :leads_into_ring } else { :way_back_goes_elsewhere }
}

// The rules can only protect a safeguard that's listed as one, so this looks for one that isn't.
fn sounds_like_safeguard(screen: Screen) -> Bool {
  var letters = ""
  for char in unicode.lower("{screen.title} {screen.actions.keys().join(" ")}").chars {
    letters.push_char(if unicode.is_letter(char) { char } else { ' ' })
  }

  letters.words().any(word => safeguard_words.has(Text(word)))
}
