// The verdict, and how much was checked to reach it.
import icons { Icon }
import ../state

pub view Summary() {
  live pairs = state.compared.walk.visits.size.with_noun("pair", "pairs")

  <section class="summary" data-verdict={state.verdict} role="status">
    if state.findings.first() is some(first) {
      <Icon name={icons.equal_not} class="mark"/>
      <div>
        <h2>
          if first.route.is_empty() {
            "The apps differ as soon as they open"
          } else {
            "The apps differ after {first.route.size.with_noun("tap", "taps")}"
          }
        </h2>
        <p>
          "Found {state.findings.size.with_noun("difference", "differences")} in {@pairs} of screens."
        </p>
      </div>
    } else {
      <Icon name={icons.equal} class="mark"/>
      <div>
        <h2>"The flows are equivalent"</h2>
        <p>"Every reachable pair of screens was checked, {@pairs} in all, and none differs."</p>
      </div>
    }
  </section>
}
