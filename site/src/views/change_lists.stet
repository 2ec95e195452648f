// The tab with each team's work, and the exceptions that both should leave alone.
import browser
import icons { Icon }
import widgets/toasts
import ../navigation
import ../player
import ../rules/changes { Change, ChangeList }
import ../rules/comparison { Comparison, Finding }
import ../rules/report
import ../rules/twins { Side }
import ../rules/wording
import ../state
import ./bridge_cautions { BridgeCautions }
import ./bridge_list { BridgeCard }
import ./skip_cautions { SkipCautions }

pub view ChangeLists() {
  live exceptions = report.exceptions(state.stage)
  live lists = Side.all.map(team => changes.change_list(state.stage, team))
  live future = Comparison(changes.forecast(state.twins, @lists))

  <div class="tab-page">
    <hgroup>
      <h2>"A change list for each team"</h2><Outlook lists={@lists} future={@future}/>
    </hgroup>
    <SkipCautions judged={@future.walk.twins}/>
    <BridgeCautions judged={@future}/>
    <div class="halves">
      for list in @lists key list.team {
        <TeamList team={list.team} due={list.changes} has_exceptions={not @exceptions.is_empty()}/>
      }
    </div>
    if not @exceptions.is_empty() {
      <section class="panel exceptions">
        <h2>"Intended exceptions"</h2>
        for exception in @exceptions key exception.finding.difference {
          <article>
            <Heading finding={exception.finding}/>
            <p>{wording.explanation(state.twins, exception.finding.difference)}</p>
            <p class="reason">{exception.reason}</p>
            for bridge in exception.bridges key bridge { <BridgeCard bridge={bridge}/> }
          </article>
        }
      </section>
    }
  </div>
}

// The changes are tried on a copy, since mending one difference can uncover another behind it.
view Outlook(lists: [ChangeList], future: Comparison) {
  live undecided = state.findings.count(it => not state.rulings.has(it.difference))
  live is_any_due = lists.any(it => not it.changes.is_empty())
  live uncovered =
    future.findings.count(later => not state.findings.any(it => it.difference == later.difference))

  <p class="outlook">
    if @undecided > 0 {
      "{@undecided.with_noun("difference is", "differences are")} still undecided. "
    }
    if state.verdict == :equivalent {
      "The flows are equivalent, so neither team has anything to do."
    } else if not @is_any_due {
      "No changes are due."
    } else if future.is_equivalent() {
      "Once the changes below are shipped, the flows will be equivalent."
    } else {
      "Once the changes below are shipped, {future.findings.size.with_noun("difference", "differences")} will remain"
      if @uncovered > 0 { ", including {@uncovered} not seen so far." } else { "." }
    }
  </p>
  if state.verdict == :equivalent { <p>{wording.about_titles}</p> }
}

view TeamList(team: Side, due: [Change], has_exceptions: Bool) {
  live name = state.twins.flow(team).name

  <section class="panel team" data-side={team}>
    <header>
      <h2 class="app-name">"{@name} team"</h2>
      if has_exceptions or not due.is_empty() {
        <button class="small ghost" aria-label="Copy the {@name} list" on.click={copy_list(team)}>
          <Icon name={icons.copy_icon}/>"Copy"
        </button>
        <button
          class="small ghost"
          aria-label="Download the {@name} list"
          on.click={download_list(team)}
        >
          <Icon name={icons.download}/>"Download"
        </button>
      }
    </header>
    if due.is_empty() {
      <p class="muted">
        "Nothing to change. Where you pick {state.twins.flow(team.other()).name} as correct, the work appears here."
      </p>
    }
    for change in due key change.finding.difference {
      <ChangeCard change={change} list={due} team={team}/>
    }
  </section>
}

view ChangeCard(change: Change, list: [Change], team: Side) {
  finding = change.finding

  <article>
    <Heading finding={finding} team={team}/>
    <p class="steps">{report.how_to_see(state.twins, finding, team)}</p>
    if change.status.note is some(note) {
      <p>{wording.explanation(state.twins, finding.difference)}</p>
      <p class="note">{note}</p>
    } else {
      <ul>
        for i, sentence in change.edits key i { <li>{sentence}</li> }
      </ul>
    }
    if change.differs_if_first(list) {
      <div class="if-first">
        <p>"If you mark this as shipped before the others, the page makes these edits instead:"</p>
        <ul>
          for i, sentence in change.edits_if_first key i { <li>{sentence}</li> }
        </ul>
      </div>
    }
    <div class="row">
      if change.can_ship {
        // The next card's button slides under the pointer, so a double click mustn't count twice.
        <button class="small" on.click={if event.click_count < 2 { ship(change, team) }}>
          <Icon name={icons.check}/>"Mark as shipped"
        </button>
      }
      if change.drops_safeguard { <span class="badge warning">"Weakens a safeguard"</span> }
    </div>
  </article>
}

view Heading(finding: Finding, team: Side? = none) {
  fn show_on_phones() {
    player.open(finding.difference)
    navigation.show(:differences)
  }

  <header>
    <h3>{wording.headline(state.twins, finding.difference, team: team)}</h3>
    <button class="link" on.click={show_on_phones()}>"Show on the phones"</button>
  </header>
}

fn ship(change: Change, team: Side) {
  if not state.ship(change) { return }
  toasts.show(
    "{state.twins.flow(team).name}'s screens are updated, and compared again.",
    kind: :success,
  )
}

action copy_list(team: Side) {
  skip if running

  if await Clipboard.write(report.markdown(state.stage, team)) {
    toasts.show("Copied.", kind: :success)
  } else {
    toasts.show("This browser wouldn't copy it. Use Download instead.", kind: :error)
  }
}

fn download_list(team: Side) {
  text = report.markdown(state.stage, team)
  Files.download(File([text], "{state.twins.flow(team).name} changes.md"))
}
