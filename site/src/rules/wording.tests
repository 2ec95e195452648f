import ./comparison { Comparison }
import ./example { example_twins }

test "each of the example's differences is named for the app that has it" {
  twins = example_twins()
  differences = Comparison(twins).findings.map(finding => finding.difference)
  expect differences.map(it => headline(twins, it)) == [
    "Only iPhone checks identity after “Show PIN”",
    "Only Android asks to confirm after “Lock card”",
    "Only iPhone offers “Resend code”",
    "Only Android offers “Send again”",
    "“Cancel” leads to different screens",
    "Only Android offers “Share receipt”",
  ]

  expect differences.map(concerns_safeguard) == [true, true, false, false, false, false]
  expect explanation(twins, differences[0])
    == "iPhone shows “Passcode”, an identity check. Android shows “Card PIN”, an ordinary screen."
  expect explanation(twins, differences[4])
    == "iPhone shows “Home” and Android shows “Recipients”, which offer different actions."
  expect explanation(twins, differences[5])
    == "It's on “On its way” in Android, and nothing on “Payment sent” in iPhone is paired with it."
}

test "a confirmation is no match for an identity check" {
  var twins = example_twins()
  twins.right.set_kind(0, :confirmation)
  difference = Comparison(twins).findings[0].difference
  expect headline(twins, difference) == "The apps open on different screens"
  expect concerns_safeguard(difference)
}
