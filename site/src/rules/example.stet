// The two apps of an imaginary bank, which the page shows on a first visit.
import ./flow { Flow }
import ./outline { notice, outline, screen }
import ./twins { Tap, Twins }

pub fn example_twins() -> Twins {
  pairings: List<(Text, Text)> = [
    ("Unlock", "Sign in"),
    ("Log out", "Sign out"),
    ("Pay someone", "Send money"),
    ("Cards", "Wallet"),
    ("Choose payee", "Pick recipient"),
    ("New payee", "Add recipient"),
    ("Continue", "Next"),
    ("Send", "Confirm"),
    ("Freeze", "Lock card"),
    ("Unfreeze", "Unlock card"),
  ]

  Twins {
    left: iphone(),
    right: android(),
    pairings: Set.of(pairings.map(((left, right)) => Tap { left, right })),
  }
}

fn iphone() -> Flow {
  outline("iPhone", [
    screen("Face check", [("Unlock", "Home")], kind: :identity),
    screen("Home", [("Pay someone", "Payees"), ("Cards", "Your card"), ("Log out", "Face check")]),
    screen("Payees", [("Choose payee", "Scam tips"), ("New payee", "New payee"), ("Back", "Home")]),
    notice("Scam tips", "Got it", "Amount"),
    screen("New payee", [("Continue", "Text code"), ("Back", "Payees")]),
    screen(
      "Text code",
      [("Verify", "Amount"), ("Resend code", "Text code"), ("Cancel", "Payees")],
      kind: :identity,
    ),
    screen("Amount", [("Continue", "Review payment"), ("Back", "Payees")]),
    screen(
      "Review payment",
      [("Send", "Payment sent"), ("Edit", "Amount"), ("Cancel", "Home")],
      kind: :confirmation,
    ),
    screen("Payment sent", [("Done", "Home")], kind: :success),
    screen("Your card", [("Show PIN", "Passcode"), ("Freeze", "Card frozen"), ("Back", "Home")]),
    screen("Passcode", [("Verify", "Your PIN"), ("Cancel", "Your card")], kind: :identity),
    screen("Your PIN", [("Hide PIN", "Your card")]),
    screen("Card frozen", [("Unfreeze", "Your card"), ("Done", "Home")], kind: :success),
  ])
}

fn android() -> Flow {
  outline("Android", [
    screen("Fingerprint", [("Sign in", "What's new")], kind: :identity),
    notice("What's new", "Not now", "Overview"),
    screen("Overview", [
      ("Send money", "Recipients"), ("Wallet", "Wallet"), ("Sign out", "Fingerprint"),
    ]),
    screen("Recipients", [
      ("Pick recipient", "How much?"), ("Add recipient", "Their details"), ("Back", "Overview"),
    ]),
    screen("Their details", [("Next", "One-time code"), ("Back", "Recipients")]),
    screen(
      "One-time code",
      [("Verify", "How much?"), ("Send again", "One-time code"), ("Cancel", "Recipients")],
      kind: :identity,
    ),
    screen("How much?", [("Next", "Check and send"), ("Back", "Recipients")]),
    screen(
      "Check and send",
      [("Confirm", "On its way"), ("Edit", "How much?"), ("Cancel", "Recipients")],
      kind: :confirmation,
    ),
    screen("On its way", [("Done", "Overview"), ("Share receipt", "Receipt")], kind: :success),
    screen("Receipt", [("Close", "On its way")]),
    screen("Wallet", [
      ("Show PIN", "Card PIN"), ("Lock card", "Lock this card?"), ("Back", "Overview"),
    ]),
    screen("Card PIN", [("Hide PIN", "Wallet"), ("Copy PIN", "Card PIN")]),
    screen(
      "Lock this card?",
      [("Confirm", "Card locked"), ("Cancel", "Wallet")],
      kind: :confirmation,
    ),
    screen("Card locked", [("Unlock card", "Wallet"), ("Done", "Overview")], kind: :success),
  ])
}
