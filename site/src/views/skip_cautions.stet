// The cautions about skipped screens that go beside a verdict or a forecast.
import icons { Icon }
import ../navigation
import ../rules/screen_cautions { DoubtfulSkip, about_outcomes, doubtful_skips }
import ../rules/twins { Twins }
import ../state

// `judged` has the apps that the verdict or the forecast is about. A change can leave a marked
// screen with just one action, or lead to one that wasn't reached, so a forecast may skip more.
pub view SkipCautions(judged: Twins) {
  live now = doubtful_skips(state.twins)
  live later = doubtful_skips(judged).filter(skip => not @now.has(skip))

  if not (@now.is_empty() and @later.is_empty()) {
    <ul class="cautions" aria-label="Cautions">
      for skip in @now key skip {
        <SkipCautionRow twins={state.twins} skip={skip} verb="is skipped"/>
      }
      for skip in @later key skip {
        <SkipCautionRow
          twins={judged}
          skip={skip}
          verb="will be skipped once the changes are shipped"
        />
      }
    </ul>
  }
}

view SkipCautionRow(twins: Twins, skip: DoubtfulSkip, verb: Str) {
  flow = twins.flow(skip.side)
  screen = flow.screens.get(skip.id) else return

  <li class="skip-caution">
    <Icon name={icons.triangle_alert} class="sign"/>
    <span>
      "“{screen.title}” in {flow.name} {verb}, but "
      match skip.doubt {
        :sounds_like_safeguard => "it sounds like a confirmation or an identity check."
        :outcome => "it's {screen.kind.phrase}. {about_outcomes}"
      }
    </span>
    <button
      class="link"
      aria-label="Open {screen.title} in {flow.name}"
      on.click={navigation.show_screen(skip.side, skip.id)}
    >
      "Open the screen"
    </button>
  </li>
}
