// What the open difference is, and the analyst's ruling on it.
import icons { Icon }
import ../navigation
import ../player
import ../rules/comparison { Difference, Finding }
import ../rules/flow { Name, read_name }
import ../rules/pairing { Suggestion }
import ../rules/picks { change_if_picked }
import ../rules/project { Ruling }
import ../rules/stage { Stage }
import ../rules/twins { Side }
import ../rules/wording
import ../state
import ./action_names { Offer }
import ./bridge_list { BridgesFrom }

pub view Decision(finding: Finding) {
  // A form that's only come back into view mustn't take the focus.
  var was_form_opened = false
  live draft = state.drafts.get(finding.difference)
  live ruling = state.rulings.get(finding.difference)
  live is_exception = @ruling is some(:exception(_))

  // Picking what's already picked takes it back, which is why a double click only counts once.
  fn pick(side: Side) {
    state.drop_draft(finding.difference)
    if @ruling == Ruling.correct(side) { return state.withdraw_ruling(finding.difference) }
    state.rule(finding.difference, :correct(side))
  }

  fn pick_exception() {
    if @draft is not none { return state.drop_draft(finding.difference) }
    if @is_exception { return state.withdraw_ruling(finding.difference) }
    open_form("")
  }

  fn open_form(reason: Str) {
    @was_form_opened = true
    state.write_draft(finding.difference, reason)
  }

  fn record(reason: Name) {
    if state.rule(finding.difference, :exception(reason)) { state.drop_draft(finding.difference) }
  }

  <section class="panel decision" aria-label="Decision">
    <h2>{wording.headline(state.twins, finding.difference)}</h2>
    <p class="explanation">{wording.explanation(state.twins, finding.difference)}</p>
    for suggestion in state.suggestions key (suggestion.pair, suggestion.tap) {
      if bears_on(suggestion, finding.difference) { <Offer suggestion={suggestion}/> }
    }
    <h3 class="eyebrow">"Which is correct?"</h3>
    for side in Side.all {
      <Choice
        finding={finding}
        side={side}
        is_picked={@ruling == Ruling.correct(side)}
        on.pick={pick(side)}
      />
    }
    <div class="choice" class.picked={@is_exception}>
      <button
        class="plain"
        aria-pressed={@is_exception}
        on.click={if event.click_count < 2 { pick_exception() }}
      >
        "It's an intended exception"
      </button>
      if @draft is some(draft) {
        <ReasonForm
          reason={draft}
          takes_focus={@was_form_opened}
          on.write={state.write_draft(finding.difference, value)}
          on.record={record(value)}
          on.cancel={state.drop_draft(finding.difference)}
        />
      } else if @ruling is some(:exception(reason)) {
        <p class="reason">{reason}</p>
        <button class="link" on.click={open_form(reason)}>"Change the reason"</button>
      }
      if @is_exception and finding.difference.gap is :parting(_, _, _) {
        <div><BridgesFrom difference={finding.difference}/></div>
      }
    </div>
    if @ruling is not none { <Onward/> }
  </section>
}

fn bears_on(suggestion: Suggestion, difference: Difference) -> Bool {
  suggestion.pair == difference.pair and match difference.gap {
    :extra(side, action) => suggestion.tap.on(side) == action
    :parting(_, _, _) => true
  }
}

view Choice(finding: Finding, side: Side, is_picked: Bool, on.pick) {
  // A pick here leaves the other rulings as they are, so the team's list isn't worked out again.
  live others = state.rulings.filter((difference, _) => difference != finding.difference)
  live stage = Stage { comparison: state.compared, rulings: @others }
  live change = change_if_picked(@stage, finding, side.other())
  live team = state.twins.flow(side.other()).name

  <div class="choice" class.picked={is_picked} data-side={side}>
    <button
      class="plain"
      aria-pressed={is_picked}
      on.click={if event.click_count < 2 { on.pick() }}
    >
      "{state.twins.flow(side).name} is correct"
    </button>
    if @change.drops_safeguard {
      <p class="caution"><Icon name={icons.shield_alert}/>"This weakens a safeguard in {@team}."</p>
    }
    if is_picked {
      <p class="muted">"For the {@team} team:"</p>
      if @change.status.note is some(note) {
        <p class="note">{note}</p>
      } else {
        <ul class="edits">
          for i, sentence in @change.edits key i { <li>{sentence}</li> }
        </ul>
      }
    }
  </div>
}

view ReasonForm(reason: Str, takes_focus: Bool, on.write: Text, on.record: Name, on.cancel) {
  live given = read_name(reason)

  <form on.submit={if @given is some(name) { on.record(name) }}>
    <label>
      "Why is it intended?"
      <textarea autofocus={takes_focus} value={reason} on.input={on.write(value)}></textarea>
    </label>
    <div class="row">
      <button class="small primary" disabled={@given is none}>"Record exception"</button>
      <button type="button" class="small ghost" on.click={on.cancel()}>"Cancel"</button>
    </div>
  </form>
}

view Onward() {
  if state.findings.first_where(it => not state.rulings.has(it.difference)) is some(next) {
    <button class="onward" on.click={player.open(next.difference)}>
      "Next undecided"<Icon name={icons.arrow_right}/>
    </button>
  } else {
    <button class="onward" on.click={navigation.show(:changes)}>
      "See the change lists"<Icon name={icons.arrow_right}/>
    </button>
  }
}
