# Reviews

## 2027-01-09, at d3b4a27

I found three bugs. In each, a change lets a customer past a safeguard with no "Weakens a safeguard":
not before the pick, on the item, or in the copied list. I found no wrong difference or route.

### What I tried

- **In Chromium, on the built page:** picking, renaming and undoing a way back, odd and very long
  names, double clicks, two tabs, full storage, and files that were cut short, empty, nested or
  opened twice. No work was lost.
- **The comparison:** on 600 generated projects with notices, ways back and pairings, the page had
  the same number of pairs and differences, at the same taps, as a model that I wrote from README.md.
- **The change lists:** on some 400,000 generated projects with bridges and mixed picks, nothing
  panicked, no way back was redirected, and each copied list gave its forecast app. I also added
  notices to 30,000 slipped banks and compared their warnings, and tried each rule for the warning
  by hand.
- **Size:** with 300 screens, a tab bar and 300 items due, each step took about 7 seconds.

### Bugs, worst first

Screens are ordinary unless a kind is given, and each app opens on its first. iPhone is picked as
correct each time. I saw each of these in Chromium.

**1. A "Skip" on the sign-in check has no warning, if the app has "Log out".**

- *Input:* in the example bank, add Skip → Home to iPhone's "Face check". The first difference is
  "Only iPhone offers “Skip”".
- *Right answer:* a warning. Anyone could then open the Android app with no identity check, and
  README.md says that the page "warns if a safeguard gains an action that leads on past it". It
  excepts ways back to a screen that leads to the safeguard, but going on to Home isn't going back.
- *What it did:* Android's item is "On “Fingerprint”, add “Skip”, leading to “Overview”.", with no
  warning, and it ships.
- *Smaller:* both apps have Sign in, an identity check (Unlock → Home), and Home (Log out → Sign in).
  iPhone's Sign in also has Skip → Home. With Refresh → Home in place of "Log out", it does warn.
- *Likewise:* Android has Home (Pay → Review), Review, a confirmation (Send → Sent, Cancel → Home),
  and Sent, a success message (Done → Home, Pay again → Review). iPhone's "Cancel" leads to Sent.
  Android is told to make "Cancel" send the payment, with no warning. Without "Pay again", it warns.

**2. A safeguard's "Cancel" is sent on past it with no warning, if it led to a screen of its own.**

- *Input:* Android has Home (Pay → Review), Review, a confirmation (Send → Sent, Cancel →
  Cancelled), Sent, a success message (Done → Home), and Cancelled (Close → Home). iPhone is the
  same, but it has no Cancelled, and its "Cancel" leads to Sent.
- *Right answer:* a warning. A customer who cancels would pay, and README.md says that the page
  warns if a safeguard's "way back is sent on past it". It does if Android's "Cancel" led to Home.
- *What it did:* "On “Review”, make “Cancel” lead to “Sent” instead of “Cancelled”.", with no warning.
- *Likewise:* where "Cancel" led to an Accounts screen that isn't on the route. And with Home (Show
  PIN → Passcode), Passcode, an identity check (Verify → Your PIN, Forgot code → Call us), Your PIN
  (Hide → Home) and Call us (Close → Home), Android is told with no warning to make "Forgot code"
  lead to "Your PIN", as it does on iPhone.

**3. A skipped notice on a tap hides that tap's new way round a safeguard.**

- *Input:* Android has Home (Choose → Amount, New payee → Details), Details (Save → Code, Cancel →
  Note), Note, marked (OK → Home), Code, an identity check (Verify → Amount), and Amount (Pay →
  Home). iPhone is the same, but it has no Note, and its "Cancel" leads to Amount.
- *Right answer:* a warning. A new payee could then be paid with no code, by a new link to a screen
  that Details "reached before only by passing a safeguard". It does warn if Android's "Cancel"
  leads straight to Home, and a purely informational screen shouldn't change that.
- *What it did:* "On “Note”, make “OK” lead to “Amount” instead of “Home”.", with no warning.
- *Likewise:* in the input of bug 2, with Not sent, marked (OK → Home), in place of Cancelled. It's
  the same if that notice also has Back → Review, picked as its way back.

### For the owner to decide

README.md names each of these gaps, so I don't count them as bugs. I tried them, and they could hurt.

1. **A way back can go round a safeguard in flows that are called equivalent.** Both apps have Home
   (Show PIN → Passcode), Passcode, an identity check (Verify → Your PIN), and Your PIN (Hide →
   Home). On Android, "Show PIN" first leads to Tips, marked (Got it → Passcode, Back → Your PIN),
   with "Back" picked. Android shows the PIN with no passcode, and the page only lists Tips as
   skipped. Should a way back that doesn't lead back get a caution?
2. **Common names for a safeguard get no caution.** A skipped screen with "Continue" and "Cancel"
   gets none if it's titled "Two-factor authentication", "Touch ID", "Biometric login", "Security
   check" or "Review payment". The flows are called equivalent to an app without it. Now that a
   screen with "Cancel" can be skipped, should more words count?
3. **Shipping one team's item can empty the other's list.** Android has Home (Help → Help), Help
   (Back → Home, Chat → Chat, Help → Help) and Chat, an error message (Back → Help). On iPhone, Home
   also has Offers → Offers, and Chat's "Back" leads to Home. Pick Android as correct for "Offers"
   and iPhone for "Back", and the forecast is equivalence. Ship iPhone's item, and Android has
   "Nothing to change", while its wrong link comes back as two undecided differences. The forecast
   missed like this in 4 of 1,734 generated projects where both teams had work. Should the page say
   when an item has gone without being shipped?
4. **"Back" to a skipped notice goes forward again.** iPhone has Home (Pay → Tips), Tips, marked
   (Got it → Amount, Back → Home), with "Back" picked, and Amount (Back → Tips). Android has no Tips,
   and its "Back" leads to Home. With iPhone correct, Android is told to make "Back" on "Amount"
   lead to "Amount", which is a dead button. Should a tap back into a notice go on by its way back?
5. **Deleting the screen after a notice makes its way back the way on.** Delete Amount in that
   iPhone app. The pick is cleared, Tips is still skipped, and a replay dismisses it by "Back". The
   ticket says that a replay never does that. Should the notice lose its mark too?
6. **Two lists together can undo an intended exception,** though each tells its team to leave that
   as it is. That happened in 8 of the 400,000 projects. Should the forecast name it?
7. **An item can lose its warning** once the one above it is shipped. That happened in 44 of 200,000.
8. **An item may not mend its difference.** iPhone's marked Tips has "Got it" and "Back", with no
   pick, and Android's unmarked Tips has only "Got it". With Android correct, removing "Back" gets
   iPhone's Tips skipped, so the apps still differ. The forecast does count that.

A change that copies a chain of 3,000 screens still fails, and its "iPhone is correct" button is then
missing. One of 1,000 takes 2 seconds. No real app is likely to meet that.
