// What's under the phones while the analyst leads them back into step.
import icons { Icon }
import widgets/toasts
import ../player
import ../rules/bridge_cautions as cautions { safeguard_cautions }
import ../rules/bridges { Bridge }
import ../rules/comparison { parting }
import ../rules/twins { Side }
import ../rules/wording
import ../state
import ./bridge_cautions { CautionsOnBridge }

pub view BridgeMaker(bridge: Bridge) {
  live can_save = bridge.works(state.twins)

  <div id="bridge-maker" class="maker" role="group" aria-label="New bridge" tabindex="-1">
    <p class="muted">"Each phone now follows only its own buttons. Lead them back into step."</p>
    for side in Side.all { <OwnTaps bridge={bridge} side={side}/> }
    <p class="standing" class.success={@can_save} role="status">
      if @can_save {
        "These screens are in step."
      } else {
        "These screens aren't in step. "
        {wording.explanation(state.twins, parting(state.twins, none, bridge.end()))}
      }
    </p>
    <CautionsOnBridge bridge={bridge} cautions={safeguard_cautions(state.twins, bridge)}/>
    <div class="row">
      <button class="primary" disabled={not @can_save} on.click={save(bridge)}>
        "Save bridge"
      </button>
      <button class="ghost" on.click={player.return_to_finding()}>"Cancel"</button>
    </div>
  </div>
}

fn save(bridge: Bridge) {
  is_known = state.twins.bridges.has(bridge)
  if not state.add_bridge(bridge) { return }
  if is_known { toasts.show("This exception already has that bridge.") }
  player.return_to_finding()
}

view OwnTaps(bridge: Bridge, side: Side) {
  <div class="own-taps" data-side={side}>
    <p>{wording.own_taps(state.twins, bridge, side)}</p>
    <button
      class="small ghost"
      aria-label="Take back the last tap on {state.twins.flow(side).name}"
      disabled={bridge.taps(side).is_empty()}
      on.click={player.take_back(side)}
    >
      <Icon name={icons.undo_2}/>"Take back"
    </button>
  </div>
}
