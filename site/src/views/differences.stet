// The main tab: the verdict, the list of differences, and the phones that play them.
import ../player
import ../rules/comparison { Finding }
import ../rules/wording
import ../state
import ./decision { Decision }
import ./left_out { LeftOut }
import ./stage { Stage }
import ./summary { Summary }
import ./walk_map { WalkMap }

pub view Differences() {
  <div class="differences">
    <Summary/>
    if state.findings.is_empty() {
      <LeftOut class="panel findings"/>
    } else {
      <section class="panel findings" aria-label="Differences">
        <h2 class="eyebrow">"Shortest route first"</h2>
        <ol>
          for finding in state.findings key finding.difference { <FindingRow finding={finding}/> }
        </ol>
      </section>
    }
    <Stage/>
    if player.finding is some(finding) {
      <Decision key={finding.difference} finding={finding}/>
    } else {
      <section class="panel settled">
        <h2>"Nothing to decide"</h2>
        <p class="muted">
          "Apart from the skipped screens, whatever a customer taps, both apps show the same kind of screen with the same actions. Try it on the phones."
        </p>
      </section>
    }
    <WalkMap/>
  </div>
}

view FindingRow(finding: Finding) {
  live is_open = player.finding?.difference == finding.difference

  <li>
    <button
      class="plain finding"
      aria-current={@is_open}
      on.click={player.open(finding.difference)}
    >
      <span class="length">
        <b>"{finding.route.size}"</b>if finding.route.size == 1 { " tap" } else { " taps" }
      </span>
      <span class="headline">{wording.headline(state.twins, finding.difference)}</span>
      <span class="tags">
        match state.rulings.get(finding.difference) {
          some(:correct(side)) => <span class="badge ruling" data-side={side.other()}>
            "{state.twins.flow(side.other()).name} to change"
          </span>
          some(:exception(_)) => <span class="badge ruling">"Intended"</span>
          none => {}
        }
        if wording.concerns_safeguard(finding.difference) {
          <span class="badge danger">"Safeguard"</span>
        }
      </span>
    </button>
  </li>
}
