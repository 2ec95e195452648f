// The twin phones.
import icons { Icon }
import ../player
import ../rules/twins { Side }
import ../state
import ./bridge_maker { BridgeMaker }
import ./controls { Controls }
import ./phone { Phone }

table Match | label: Str {
  alike     | "Alike"
  differ    | "Differ"
  skipping  | "Skipping"
  bridge    | "Bridge"
}

live unmatched_left = unmatched(:left)
live unmatched_right = unmatched(:right)
live is_in_step = state.twins.are_in_step(player.frame.pair())

live match_now = if player.frame.is_skipping() {
  Match.skipping
} else if player.frame.next_move(player.route) is some(:apart(_, _)) {
  Match.bridge
} else if @is_in_step and @unmatched_left.is_empty() and @unmatched_right.is_empty() {
  Match.alike
} else {
  Match.differ
}

fn unmatched(side: Side) -> List<Text> { state.twins.unmatched(player.frame.pair(), side) }

pub view Stage() {
  <section id="stage" class="panel stage" aria-label="Twin phones">
    <div class="phones">
      <Twin side={:left} unmatched={@unmatched_left}/>
      <p class="match" data-match={@match_now}>
        match @match_now {
          :alike => <Icon name={icons.equal}/>
          :differ => <Icon name={icons.equal_not}/>
          :skipping => <Icon name={icons.fast_forward}/>
          :bridge => <Icon name={icons.merge}/>
        }
        {@match_now.label}
      </p>
      <Twin side={:right} unmatched={@unmatched_right}/>
    </div>
    if player.draft is some(bridge) { <BridgeMaker bridge={bridge}/> } else { <Controls/> }
  </section>
}

view Twin(side: Side, unmatched: List<Text>) {
  live showing = player.frame.on(side)
  live flow = state.twins.flow(side)

  <Phone
    side={side}
    app={@flow.name}
    screen={@flow.screens[@showing.screen]}
    is_skipped={@showing.is_skipped}
    pressed={@showing.pressed}
    unmatched={if @match_now == :differ and @is_in_step { unmatched } else { [] }}
    on.press={player.press(side, value)}
  />
}
