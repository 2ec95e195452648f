// What the open difference is, and the analyst's ruling on it.
import icons { Icon }
import ../navigation
import ../player
import ../rules/changes
import ../rules/comparison { Difference, Finding }
import ../rules/flow { Name, read_name }
import ../rules/pairing { Suggestion }
import ../rules/project { Ruling }
import ../rules/twins { Side }
import ../rules/wording
import ../state
import ./action_names { Offer }

pub view Decision(finding: Finding) {
  var is_explaining = false
  live ruling = state.rulings.get(finding.difference)
  live is_exception = @ruling is some(:exception(_))

  // Picking what's already picked takes it back, which is why a double click only counts once.
  fn pick(side: Side) {
    @is_explaining = false
    if @ruling == Ruling.correct(side) { return state.withdraw_ruling(finding.difference) }
    state.rule(finding.difference, :correct(side))
  }

  fn pick_exception() {
    if @is_exception and not @is_explaining { return state.withdraw_ruling(finding.difference) }
    @is_explaining = not @is_explaining
  }

  fn record(reason: Name) {
    if state.rule(finding.difference, :exception(reason)) { @is_explaining = false }
  }

  <section class="panel decision" aria-label="Decision">
    <h2>{wording.headline(state.twins, finding.difference)}</h2>
    <p class="explanation">{wording.explanation(state.twins, finding.difference)}</p>
    for suggestion in state.suggestions key (suggestion.pair, suggestion.tap) {
      if bears_on(suggestion, finding.difference) { <Offer suggestion={suggestion}/> }
    }
    <h3 class="eyebrow">"Which is correct?"</h3>
    for side in Side.all {
      <Choice
        finding={finding}
        side={side}
        is_picked={@ruling == Ruling.correct(side)}
        on.pick={pick(side)}
      />
    }
    <div class="choice" class.picked={@is_exception}>
      <button
        class="plain"
        aria-pressed={@is_exception}
        on.click={if event.click_count < 2 { pick_exception() }}
      >
        "It's an intended exception"
      </button>
      reason = if @ruling is some(:exception(given)) { Text(given) } else { "" }
      if @is_explaining {
        <ReasonForm first={reason} on.record={record(value)} on.cancel={@is_explaining = false}/>
      } else if @is_exception {
        <p class="reason">{reason}</p>
        <button class="link" on.click={@is_explaining = true}>"Change the reason"</button>
      }
    </div>
    if @ruling is not none { <Onward/> }
  </section>
}

fn bears_on(suggestion: Suggestion, difference: Difference) -> Bool {
  suggestion.pair == difference.pair and match difference.gap {
    :extra(side, action) => suggestion.tap.on(side) == action
    :parting(_, _, _) => true
  }
}

view Choice(finding: Finding, side: Side, is_picked: Bool, on.pick) {
  // A pick here leaves the other rulings as they are, so the team's list isn't worked out again.
  live others = state.rulings.filter((difference, _) => difference != finding.difference)
  live change = changes.change_for(state.compared, @others, finding, side.other())
  live team = state.twins.flow(side.other()).name

  <div class="choice" class.picked={is_picked} data-side={side}>
    <button
      class="plain"
      aria-pressed={is_picked}
      on.click={if event.click_count < 2 { on.pick() }}
    >
      "{state.twins.flow(side).name} is correct"
    </button>
    if @change.drops_safeguard {
      <p class="caution"><Icon name={icons.shield_alert}/>"This weakens a safeguard in {@team}."</p>
    }
    if is_picked {
      <p class="muted">"For the {@team} team:"</p>
      if @change.status.note is some(note) {
        <p class="note">{note}</p>
      } else {
        <ul class="edits">
          for i, sentence in @change.edits key i { <li>{sentence}</li> }
        </ul>
      }
    }
  </div>
}

view ReasonForm(first: Str, on.record: Name, on.cancel) {
  var reason = Text(first)
  live given = read_name(@reason)

  <form on.submit={if @given is some(name) { on.record(name) }}>
    <label>"Why is it intended?" <textarea autofocus value={edit @reason}></textarea></label>
    <div class="row">
      <button class="small primary" disabled={@given is none}>"Record exception"</button>
      <button type="button" class="small ghost" on.click={on.cancel()}>"Cancel"</button>
    </div>
  </form>
}

view Onward() {
  if state.findings.first_where(it => not state.rulings.has(it.difference)) is some(next) {
    <button class="onward" on.click={player.open(next.difference)}>
      "Next undecided"<Icon name={icons.arrow_right}/>
    </button>
  } else {
    <button class="onward" on.click={navigation.show(:changes)}>
      "See the change lists"<Icon name={icons.arrow_right}/>
    </button>
  }
}
