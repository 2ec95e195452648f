// The tab where one app's action names are paired with the other's.
import fields
import icons { Icon }
import json
import extra/data_table
import ../rules/pairing { Suggestion }
import ../rules/twins { Side, Tap }
import ../state

data Row { left: Text, right: Text }
Row is fields.Fields

pub view ActionNames() {
  <div class="tab-page">
    <hgroup>
      <h2>"Pair the names that mean the same"</h2>
      <p>"A pairing holds on every screen, and a name can have several partners."</p>
    </hgroup>
    <div class="halves">
      <section class="panel">
        <h2>"Paired"</h2>
        <PairTable/>
        <NewPair/>
      </section>
      <div class="asides">
        <Suggested/>
        <section class="panel">
          <h2>"Without a partner"</h2>
          for side in Side.all {
            <h3 class="eyebrow">"Only in {state.twins.flow(side).name}"</h3>
            <Chips names={pairing.without_partner(state.twins, side)} data-side={side}/>
          }
        </section>
        <section class="panel shared">
          <h2>"The same in both"</h2>
          <p class="muted">"These need no pairing."</p>
          <Chips names={pairing.shared_names(state.twins)}/>
        </section>
      </div>
    </div>
  </div>
}

view PairTable() {
  live rows = state.twins.pairings.keys().map(tap => Row { left: tap.left, right: tap.right })
  live columns = [
    data_table.column("left", "{state.twins.left.name} says", cell_class: "wrap"),
    data_table.column("right", "{state.twins.right.name} says", cell_class: "wrap"),
    data_table.actions_column("Unpair"),
  ]
  live table =
    data_table.table(@rows, row => json.encode([row.left, row.right]), @columns, is_paged: false)

  <data_table.Table
    table={@table}
    label="Paired names"
    empty="No names are paired yet."
    cards={false}
    class="pairs"
  >
    view cell(row, field) {
      match field {
        "left" => <span class="app-name" data-side="left">{row.left}</span>
        "right" => <span class="app-name" data-side="right">{row.right}</span>
        else => <button
          class="ghost icon small"
          aria-label="Unpair {row.left} and {row.right}"
          data-tip="Unpair"
          on.click={
            if event.click_count < 2 { state.unpair(Tap { left: row.left, right: row.right }) }
          }
        >
          <Icon name={icons.unlink}/>
        </button>
      }
    }
  </data_table.Table>
}

view NewPair() {
  var left = ""
  var right = ""
  live is_chosen = is_used(:left, @left) and is_used(:right, @right)
  live is_paired = @is_chosen and state.twins.are_paired(@left, @right)

  fn add() {
    if not @is_chosen { return }
    if state.pair(Tap { left: @left, right: @right }) { (@left, @right) = ("", "") }
  }

  <form on.submit={add()}>
    <NameChoice side={:left} name={edit @left}/>
    <NameChoice side={:right} name={edit @right}/>
    <button disabled={not @is_chosen or @is_paired}><Icon name={icons.link}/>"Pair"</button>
    if @is_paired {
      <small class="muted" role="status">"Those are already paired."</small>
    }
  </form>
}

fn is_used(side: Side, name: Text) -> Bool { pairing.action_names(state.twins, side).has(name) }

view NameChoice(side: Side, edit name: Text) {
  live app = state.twins.flow(side).name

  <select aria-label="{@app} action" value={edit @name}>
    <option value="">"{@app} action…"</option>
    for choice in pairing.action_names(state.twins, side) {
      <option value={choice}>{choice}</option>
    }
  </select>
}

view Suggested() {
  // The same two names may be left over on several screens, and are only asked about once.
  live distinct = Map.of(state.suggestions.reversed(), it => (it.tap, it)).values().reversed()

  if not @distinct.is_empty() {
    <section class="panel">
      <h2>"Might be the same"</h2>
      for suggestion in @distinct key suggestion.tap { <Offer suggestion={suggestion}/> }
    </section>
  }
}

pub view Offer(suggestion: Suggestion) {
  tap = suggestion.tap

  <div class="offer">
    <p>
      "Is " <span class="app-name" data-side="left">{tap.left}</span>
      " the same action as " <span class="app-name" data-side="right">{tap.right}</span> "?"
    </p>
    <button
      class="small"
      aria-label="Pair {tap.left} with {tap.right}"
      on.click={if event.click_count < 2 { state.pair(tap) }}
    >
      <Icon name={icons.link}/>"Pair"
    </button>
  </div>
}

view Chips(names: List<Text>, ...div) {
  <div class="chips" ...>
    if names.is_empty() { <span class="muted">"None"</span> }
    for name in names { <span class="badge">{name}</span> }
  </div>
}
