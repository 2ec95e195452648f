// The bridges that are listed with an exception.
import ../player
import ../rules/bridge_cautions as cautions { cautions_on }
import ../rules/bridges { Bridge }
import ../rules/comparison { Difference }
import ../rules/twins { Side }
import ../rules/wording
import ../state
import ./bridge_cautions { CautionsOnBridge }

// This has the broken ones too, and the way to make another.
pub view BridgesFrom(difference: Difference) {
  live bridges = state.twins.bridges.keys().filter(bridge => bridge.from == difference)

  fn carry_on() {
    player.begin_bridge(difference)
    Window.focus("bridge-maker")
    Window.scroll_into_view("stage")
  }

  <div class="bridges">
    for i, bridge in @bridges key bridge {
      <BridgeCard bridge={bridge}>
        // The next card's button slides under the pointer, so a double click mustn't count twice.
        <button
          class="link"
          aria-label="Remove bridge {i + 1}"
          on.click={if event.click_count < 2 { state.remove_bridge(bridge) }}
        >
          "Remove"
        </button>
      </BridgeCard>
    }
    <button class="small" disabled={player.draft is not none} on.click={carry_on()}>
      "Carry on from here"
    </button>
  </div>
}

pub view BridgeCard(bridge: Bridge, children: view()) {
  <div class="bridge">
    <header><span class="eyebrow">"Bridge"</span>children()</header>
    for side in Side.all {
      <p class="app-name" data-side={side}>{wording.own_taps(state.twins, bridge, side)}</p>
    }
    <CautionsOnBridge bridge={bridge} cautions={cautions_on(state.twins, bridge)}/>
  </div>
}
