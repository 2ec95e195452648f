// Things about a screen that don't stop the comparison, but that may not be what the analyst meant.
import unicode
import ./flow { Flow, Screen, ScreenId }
import ./skipping { arrive }

pub table Caution       | text: Str {
  unreachable           | "Nothing leads here from the opening screen, so it isn't compared."
  not_one_way           | "This isn't skipped, because it doesn't have exactly one action."
  endless               | "This isn't skipped, because the skippable screens after it go round in a ring."
  sounds_like_safeguard | "This is skipped, but it sounds like a confirmation or an identity check. If it is one, change its kind."
}

const safeguard_words: List<Text> = [
  "approve", "authenticate", "authorise", "authorize", "biometrics", "code", "confirm",
  "confirmation", "face", "fingerprint", "identity", "otp", "passcode", "password", "pin", "sure",
  "verification", "verify",
]

pub fn cautions(flow: Flow) -> Map<ScreenId, Caution> {
  reachable = flow.reachable()
  var found = Map<ScreenId, Caution>()
  for id, _ in flow.screens {
    if not reachable.has(id) {
      found[id] = :unreachable
    } else if about_skipping(flow, id) is some(caution) {
      found[id] = caution
    }
  }

  found
}

fn about_skipping(flow: Flow, id: ScreenId) -> Caution? {
  screen = flow.screens[id]
  if not screen.is_skippable { return none }
  if screen.actions.size != 1 { return :not_one_way }
  if arrive(flow, id).skipped.is_empty() { return :endless }
  if sounds_like_safeguard(screen) { :sounds_like_safeguard } else { none }
}

// The rules can only protect a safeguard that's listed as one, so this looks for one that isn't.
fn sounds_like_safeguard(screen: Screen) -> Bool {
  var letters = ""
  for char in unicode.lower("{screen.title} {screen.actions.keys().join(" ")}").chars {
    letters.push_char(if unicode.is_letter(char) { char } else { ' ' })
  }

  letters.words().any(word => safeguard_words.has(Text(word)))
}
