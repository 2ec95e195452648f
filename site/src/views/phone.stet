// A sketch of one screen on a phone.
import icons { Icon }
import ../rules/flow { Kind, Screen }
import ../rules/twins { Side }

// `pressed` is the action that a route takes next, and `unmatched` are those the other app lacks.
pub view Phone(
  side: Side,
  app: Str,
  screen: Screen,
  is_skipped: Bool = false,
  pressed: Text? = none,
  unmatched: List<Text> = [],
  on.press: Text,
) {
  <figure data-side={side}>
    <figcaption class="app-name">{app}</figcaption>
    <div class="phone">
      <div class="glass" key={screen.title} data-kind={screen.kind} class.skipped={is_skipped}>
        <h3>{screen.title}</h3>
        <Sketch kind={screen.kind} is_skipped={is_skipped}/>
        <div class="actions">
          for name in screen.actions.keys() {
            <button
              class="plain action"
              class.next={pressed == name}
              class.unmatched={unmatched.has(name)}
              aria-label="{name} on {app}"
              on.click={on.press(name)}
            >
              {name}
              if unmatched.has(name) { <small>"only here"</small> }
            </button>
          }
        </div>
      </div>
    </div>
  </figure>
}

view Sketch(kind: Kind, is_skipped: Bool) {
  <div class="sketch">
    if kind == :ordinary and not is_skipped {
      <div class="hero"></div>
      for row in 0..3 { <div class="line"></div> }
    } else {
      <KindIcon kind={kind} is_skippable={is_skipped} class="emblem"/>
      <p class="kind">
        if is_skipped { "Skipped" } else { {kind.label} }
      </p>
      if kind == :identity { <div class="dots"></div> }
    }
  </div>
}

pub view KindIcon(kind: Kind, is_skippable: Bool = false, ...span) {
  <span ...>
    <Icon name={if is_skippable { icons.fast_forward } else { icon_of(kind) }}/>
  </span>
}

fn icon_of(kind: Kind) -> icons.Drawing {
  match kind {
    :ordinary => icons.smartphone
    :confirmation => icons.shield_question_mark
    :identity => icons.fingerprint_pattern
    :success => icons.check
    :error => icons.triangle_alert
  }
}
