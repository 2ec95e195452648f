// The verdict, and how much was checked to reach it.
import icons { Icon }
import ../rules/project { unchecked_screens }
import ../rules/twins { Side }
import ../rules/wording
import ../state
import ./bridge_cautions { BridgeCautions }
import ./skip_cautions { SkipCautions }

live rulings = state.findings.map(finding => state.rulings.get(finding.difference))
live exceptions = @rulings.count(ruling => ruling is some(:exception(_)))
live pairs = state.compared.walk.visits.size.with_noun("pair", "pairs")
live unchecked = Side.all.sum(side => unchecked_screens(state.compared, side).size)

live title = match state.verdict {
  :equivalent => "The flows are equivalent"
  :only_exceptions => "Not equivalent, but every difference found is intended"
  :undecided | :changes_due => match state.findings[0].route.size {
    0 => "The apps differ as soon as they open"
    taps => "The apps differ after {taps.with_noun("tap", "taps")}"
  }
}

pub view Summary() {
  <section class="summary" data-verdict={state.verdict} aria-label="Verdict">
    <Icon
      name={if state.verdict == :equivalent { icons.equal } else { icons.equal_not }}
      class="mark"
    />
    <div role="status">
      <h2>{@title}</h2>
      <p class="checked">
        if state.verdict == :equivalent {
          "Every reachable pair of screens was checked, {@pairs} in all, and none differs."
        } else {
          "Found {state.findings.size.with_noun("difference", "differences")} in {@pairs} of screens."
        }
        if @unchecked > 0 {
          " {@unchecked.with_noun("screen lies", "screens lie")} beyond a difference, unchecked."
        }
      </p>
      if state.verdict == :equivalent { <p>{wording.about_titles}</p> }
    </div>
    if state.verdict != :equivalent {
      <dl class="tally">
        <div><dt>"Undecided"</dt><dd>"{@rulings.count(it => it is none)}"</dd></div>
        <div><dt>"To change"</dt><dd>"{@rulings.count(it => it is some(:correct(_)))}"</dd></div>
        <div><dt>"Intended"</dt><dd>"{@exceptions}"</dd></div>
      </dl>
    }
    <SkipCautions judged={state.twins}/>
    <BridgeCautions judged={state.compared}/>
  </section>
}
