// The cautions about bridges, beside a verdict or a forecast, and with the bridge itself.
import icons { Icon }
import ../navigation
import ../player
import ../rules/bridge_cautions { BridgeCaution, bridge_cautions }
import ../rules/bridges { Bridge }
import ../rules/comparison { Comparison }
import ../rules/twins { Twins }
import ../rules/wording
import ../state

// `judged` is the comparison that the verdict or the forecast is about. A change can mend a bridge,
// or alter a screen on it, so a forecast may have more cautions.
pub view BridgeCautions(judged: Comparison) {
  live now = bridge_cautions(state.compared)
  live later = bridge_cautions(judged).filter(it => not @now.has(it))

  if not (@now.is_empty() and @later.is_empty()) {
    <ul class="cautions" aria-label="Cautions about bridges">
      for (bridge, caution) in @now key (bridge, caution) {
        <BridgeCautionRow twins={state.twins} bridge={bridge} caution={caution}/>
      }
      for (bridge, caution) in @later key (bridge, caution) {
        <BridgeCautionRow
          twins={judged.walk.twins}
          bridge={bridge}
          caution={caution}
          when="Once the changes are shipped: "
        />
      }
    </ul>
  }
}

view BridgeCautionRow(twins: Twins, bridge: Bridge, caution: BridgeCaution, when: Str = "") {
  fn show() {
    player.open(bridge.from)
    navigation.show(:differences)
  }

  <li class="bridge-caution">
    <Icon name={icons.triangle_alert} class="sign"/>
    <span>
      <span class="caution-text">"{when}{wording.bridge_caution(twins, bridge, caution)} "</span>
      <small class="muted">
        "{wording.headline(twins, bridge.from)}. {wording.both_taps(twins, bridge)}"
      </small>
    </span>
    if state.compared.has(bridge.from) {
      <button class="link" on.click={show()}>"Show the bridge"</button>
    }
  </li>
}

// These are drawn with the bridge itself.
pub view CautionsOnBridge(bridge: Bridge, cautions: [BridgeCaution]) {
  for caution in cautions key caution {
    <p class="on-bridge">
      <Icon name={icons.triangle_alert} class="sign"/>
      <span class="caution-text">{wording.bridge_caution(state.twins, bridge, caution)}</span>
    </p>
  }
}
