# Reviews

## 2027-01-09, at d3b4a27

I found three bugs. In each, a change lets a customer past a safeguard with no "Weakens a safeguard":
not before the pick, on the item, or in the copied list. I found no wrong difference or route.

### What I tried

- **In Chromium, on the built page:** picking, renaming and undoing a way back, odd and very long
  names, double clicks, two tabs, full storage, and files that were cut short, empty, nested or
  opened twice. No work was lost.
- **The comparison:** on 600 generated projects with notices, ways back and pairings, the page had
  the same number of pairs and differences, at the same taps, as a model that I wrote from README.md.
- **The change lists:** on some 400,000 generated projects with bridges and mixed picks, nothing
  panicked, no way back was redirected, and each copied list gave its forecast app. I also added
  notices to 30,000 slipped banks and compared their warnings, and tried each rule for the warning
  by hand.
- **Size:** with 300 screens, a tab bar and 300 items due, each step took about 7 seconds.

### Bugs, worst first

Screens are ordinary unless a kind is given, and each app opens on its first. iPhone is picked as
correct each time. I saw each of these in Chromium.

**1. A "Skip" on the sign-in check has no warning, if the app has "Log out".**

- *Input:* in the example bank, add Skip → Home to iPhone's "Face check". The first difference is
  "Only iPhone offers “Skip”".
- *Right answer:* a warning. Anyone could then open the Android app with no identity check, and
  README.md says that the page "warns if a safeguard gains an action that leads on past it". It
  excepts ways back to a screen that leads to the safeguard, but going on to Home isn't going back.
- *What it did:* Android's item is "On “Fingerprint”, add “Skip”, leading to “Overview”.", with no
  warning, and it ships.
- *Smaller:* both apps have Sign in, an identity check (Unlock → Home), and Home (Log out → Sign in).
  iPhone's Sign in also has Skip → Home. With Refresh → Home in place of "Log out", it does warn.
- *Likewise:* Android has Home (Pay → Review), Review, a confirmation (Send → Sent, Cancel → Home),
  and Sent, a success message (Done → Home, Pay again → Review). iPhone's "Cancel" leads to Sent.
  Android is told to make "Cancel" send the payment, with no warning. Without "Pay again", it warns.

**2. A safeguard's "Cancel" is sent on past it with no warning, if it led to a screen of its own.**

- *Input:* Android has Home (Pay → Review), Review, a confirmation (Send → Sent, Cancel →
  Cancelled), Sent, a success message (Done → Home), and Cancelled (Close → Home). iPhone is the
  same, but it has no Cancelled, and its "Cancel" leads to Sent.
- *Right answer:* a warning. A customer who cancels would pay, and README.md says that the page
  warns if a safeguard's "way back is sent on past it". It does if Android's "Cancel" led to Home.
- *What it did:* "On “Review”, make “Cancel” lead to “Sent” instead of “Cancelled”.", with no warning.
- *Likewise:* where "Cancel" led to an Accounts screen that isn't on the route. And with Home (Show
  PIN → Passcode), Passcode, an identity check (Verify → Your PIN, Forgot code → Call us), Your PIN
  (Hide → Home) and Call us (Close → Home), Android is told with no warning to make "Forgot code"
  lead to "Your PIN", as it does on iPhone.

**3. A skipped notice on a tap hides that tap's new way round a safeguard.**

- *Input:* Android has Home (Choose → Amount, New payee → Details), Details (Save → Code, Cancel →
  Note), Note, marked (OK → Home), Code, an identity check (Verify → Amount), and Amount (Pay →
  Home). iPhone is the same, but it has no Note, and its "Cancel" leads to Amount.
- *Right answer:* a warning. A new payee could then be paid with no code, by a new link to a screen
  that Details "reached before only by passing a safeguard". It does warn if Android's "Cancel"
  leads straight to Home, and a purely informational screen shouldn't change that.
- *What it did:* "On “Note”, make “OK” lead to “Amount” instead of “Home”.", with no warning.
- *Likewise:* in the input of bug 2, with Not sent, marked (OK → Home), in place of Cancelled. It's
  the same if that notice also has Back → Review, picked as its way back.

### For the owner to decide

README.md names each of these gaps, so I don't count them as bugs. I tried them, and they could hurt.

1. **A way back can go round a safeguard in flows that are called equivalent.** Both apps have Home
   (Show PIN → Passcode), Passcode, an identity check (Verify → Your PIN), and Your PIN (Hide →
   Home). On Android, "Show PIN" first leads to Tips, marked (Got it → Passcode, Back → Your PIN),
   with "Back" picked. Android shows the PIN with no passcode, and the page only lists Tips as
   skipped. Should a way back that doesn't lead back get a caution?
2. **Common names for a safeguard get no caution.** A skipped screen with "Continue" and "Cancel"
   gets none if it's titled "Two-factor authentication", "Touch ID", "Biometric login", "Security
   check" or "Review payment". The flows are called equivalent to an app without it. Now that a
   screen with "Cancel" can be skipped, should more words count?
3. **Shipping one team's item can empty the other's list.** Android has Home (Help → Help), Help
   (Back → Home, Chat → Chat, Help → Help) and Chat, an error message (Back → Help). On iPhone, Home
   also has Offers → Offers, and Chat's "Back" leads to Home. Pick Android as correct for "Offers"
   and iPhone for "Back", and the forecast is equivalence. Ship iPhone's item, and Android has
   "Nothing to change", while its wrong link comes back as two undecided differences. The forecast
   missed like this in 4 of 1,734 generated projects where both teams had work. Should the page say
   when an item has gone without being shipped?
4. **"Back" to a skipped notice goes forward again.** iPhone has Home (Pay → Tips), Tips, marked
   (Got it → Amount, Back → Home), with "Back" picked, and Amount (Back → Tips). Android has no Tips,
   and its "Back" leads to Home. With iPhone correct, Android is told to make "Back" on "Amount"
   lead to "Amount", which is a dead button. Should a tap back into a notice go on by its way back?
5. **Deleting the screen after a notice makes its way back the way on.** Delete Amount in that
   iPhone app. The pick is cleared, Tips is still skipped, and a replay dismisses it by "Back". The
   ticket says that a replay never does that. Should the notice lose its mark too?
6. **Two lists together can undo an intended exception,** though each tells its team to leave that
   as it is. That happened in 8 of the 400,000 projects. Should the forecast name it?
7. **An item can lose its warning** once the one above it is shipped. That happened in 44 of 200,000.
8. **An item may not mend its difference.** iPhone's marked Tips has "Got it" and "Back", with no
   pick, and Android's unmarked Tips has only "Got it". With Android correct, removing "Back" gets
   iPhone's Tips skipped, so the apps still differ. The forecast does count that.

A change that copies a chain of 3,000 screens still fails, and its "iPhone is correct" button is then
missing. One of 1,000 takes 2 seconds. No real app is likely to meet that.

## 2027-01-09, a second review, at c484e4b

I found three more bugs: two in the change lists, and a small one in the phone sketches. The code
hasn't changed since the review above, so its three bugs still stand.

### What I tried

All of it was in Chromium, on the built page.

- **What an item would do to a real app.** The first review checked that a list gives its forecast.
  I read some 20 lists as the team would, with marked success messages, look-alike screens, and
  titles that differ between the apps.
- **Random use:** about 21,000 clicks and edits across the four tabs, starting from the example
  bank, with 160 presses of "Mark as shipped" and 19 of "Save bridge". Nothing panicked. Each Undo
  and Redo that I checked was exact, and each run's project survived a reload and a file.
- **The forms:** leaving a name half typed, typing a destination that begins like another, unpairing
  in a sorted table, and actions named `__proto__`, "1" or with control characters. A file with a
  byte order mark opens. A saved project that can't be read is kept aside, and isn't overwritten.
- **Many differences from few slips:** 160 screens with a tab bar and three wrong links gave 666
  differences in 1,016 pairs. Opening it, picking one and changing tabs each took under a second.

### Bugs, worst first

Screens are ordinary unless a kind is given, and each app opens on its first.

**1. A missing safeguard is added after the screen that it should guard, if that screen is skipped.**

- *Input:* iPhone has Home (Pay → Amount), Amount (Send → Review, Back → Home), Review, a
  confirmation (Confirm → Payment sent, Cancel → Amount), and Payment sent, a marked success message
  (Done → Home). Android is the same, but it has no Review, and its "Send" leads to Payment sent.
  Pick iPhone as correct.
- *Right answer:* "Send" leads to Review, and "Confirm" to Payment sent, as on iPhone. That's the
  item when neither screen is marked. A confirmation that comes after the payment guards nothing.
- *What it did:* "Add a confirmation, “Review”, where “Confirm” leads to “Home” and “Cancel” leads
  to “Amount”." and "On “Payment sent”, make “Done” lead to “Review” instead of “Home”." There's no
  warning or caution. Once that's shipped, Android goes Send → Payment sent → Review, so it still
  pays without asking, and the page says "The flows are equivalent".
- *Likewise:* in the example bank, remove "Copy PIN", and mark "Your PIN" and "Card PIN". With
  iPhone correct about "Show PIN", Android is told to ask for the passcode after "Hide PIN".
- *The other way round:* with Android correct in the first input, iPhone is told to make "Send" lead
  to Home, and to remove "Payment sent" as well as Review, though both apps have that message.

**2. A new way round a safeguard has no warning, if the apps title the guarded screen differently
and the walk hasn't matched it up.**

- *Input:* in the example bank, add Quick PIN → Card PIN to Android's "Overview". At "Only Android
  offers “Quick PIN”", pick Android as correct.
- *Right answer:* "Weakens a safeguard". iPhone shows the PIN only after its "Passcode", and would
  now show it without. Retitle Android's "Card PIN" as "Your PIN", and the same pick does warn.
  Separate teams word their titles differently, and README.md says that titles aren't compared.
- *What it did:* it told iPhone to build a second PIN screen, with no warning at the pick, on the
  item or in the downloaded list: "Add an ordinary screen, “Card PIN”, …" and "On “Home”, add “Quick
  PIN”, leading to “Card PIN”." README.md's cases for the warning don't cover such a copy.
- *Likewise, for capitals alone:* Android has Home (Card → Card), Card (Show PIN → Passcode, Back →
  Home), Passcode, an identity check (Verify → Your pin, Cancel → Card), and Your pin (Hide → Card).
  iPhone has Home (Card → Card, Quick PIN → Your PIN), Card (Show PIN → Your PIN, Back → Home) and
  Your PIN (Hide → Card). With iPhone correct about "Quick PIN", Android is told, with no warning,
  to add an unguarded "Your PIN 2". The Screens tab takes those two spellings for one title.

**3. A phone's buttons are squashed on a screen with many actions.**

- *Input:* give Home 13 or more actions, as a menu might have, and look at the phones.
- *Right answer:* each name sits inside its button, and the list scrolls.
- *What it did:* the buttons shrink from 32 pixels high to 15, and each one's lower edge runs through
  its name, which looks struck out. "only here" spills out of its button from 7 actions, or from 6
  in a window 390 pixels wide.

### For the owner to decide

These follow from rules or gaps that README.md names. I tried them, and they could hurt.

1. **A marked success or error message can hide opposite outcomes.** Both apps have Home (Pay →
   Review), Review, a confirmation, and Sent, a marked success message (Done → Home). iPhone's Review
   has Send → Sent and Cancel → Home. Android's has Send → Home and Cancel → Sent, so it pays on
   "Cancel". The flows are called equivalent, with no caution. So they are if Android's "Cancel" is
   right, but its "Send" ends on a marked error message. Should skipping those kinds get a caution?
2. **A wrong guess can remove the very screen that both apps have.** iPhone has Home (Pay → Amount),
   Amount (Next → Review, Cancel → Home) and Review, a confirmation (Send → Home). Android's "Pay"
   first leads to Survey (Next → Amount, Cancel → Home). With iPhone correct, Android is told to keep
   Survey and remove Amount, and the forecast is equivalence. Should the page drop a guess that
   removes a screen whose title the correct app has?
3. **A bridge can leave a way round the sign-in unmentioned.** iPhone has Face ID, an identity check
   (Look → Home), and Home (Refresh → Home). Android has Welcome (Sign in → PIN, Guest → Home), PIN,
   an identity check (Enter PIN → Home, Back → Welcome), and the same Home. Record the exception, and
   bridge "Look" with "Sign in" and "Enter PIN". Every difference is then intended, there's no
   caution, and only PIN is named as unchecked. Should the page name the taps that no bridge takes?
4. **An exception for an extra action holds wherever that action leads later.** In the example bank,
   record "Share receipt" as intended, and then make it lead to "Card PIN". It's still "Intended",
   and no new difference is listed. Should that ask for the decision again?

Three smaller things:

- The downloaded Markdown doesn't escape names such as `<Payee name>` or `Card ****1234`, which a
  ticket system may read as markup.
- Changing a kind from Ordinary to Success by the arrow keys passes through Confirmation, which
  silently clears the screen's mark and way back.
- A half-typed action name is dropped if another tab removes an action above it, and the cursor is
  then in a different action's name.
