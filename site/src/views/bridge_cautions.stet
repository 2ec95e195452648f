// The cautions about bridges, beside a verdict or a forecast, and with the bridge itself.
import icons { Icon }
import ../navigation
import ../player
import ../rules/concerns { BridgeCaution, Concern, bridge_cautions }
import ../rules/bridges { Bridge }
import ../rules/comparison { Comparison }
import ../rules/twins { Twins }
import ../rules/wording
import ../state

// `judged` is the comparison that the verdict or the forecast is about. A change can mend a bridge,
// or alter a screen on it, so a forecast may have more cautions.
pub view BridgeCautions(judged: Comparison) {
  live now = bridge_cautions(state.compared)
  live later = bridge_cautions(judged).filter(caution => not @now.has(caution))

  if not (@now.is_empty() and @later.is_empty()) {
    <ul class="cautions" aria-label="Cautions about bridges">
      for caution in @now key caution { <Caution twins={state.twins} caution={caution}/> }
      for caution in @later key caution {
        <Caution twins={judged.walk.twins} caution={caution} when="Once the changes are shipped: "/>
      }
    </ul>
  }
}

view Caution(twins: Twins, caution: BridgeCaution, when: Str = "") {
  fn show() {
    player.open(caution.bridge.from)
    navigation.show(:differences)
  }

  bridge = caution.bridge

  <li class="bridge-caution">
    <Icon name={icons.triangle_alert} class="sign"/>
    <span>
      <span class="concern">"{when}{wording.concern(twins, bridge, caution.concern)} "</span>
      <small class="muted">
        "{wording.headline(twins, bridge.from)}. {wording.both_taps(twins, bridge)}"
      </small>
    </span>
    if state.compared.has(bridge.from) {
      <button class="link" on.click={show()}>"Show the bridge"</button>
    }
  </li>
}

pub view Concerns(bridge: Bridge, concerns: [Concern]) {
  for concern in concerns key concern {
    <p class="on-bridge">
      <Icon name={icons.triangle_alert} class="sign"/>
      <span class="concern">{wording.concern(state.twins, bridge, concern)}</span>
    </p>
  }
}
