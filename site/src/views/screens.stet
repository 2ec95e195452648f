// The tab where each app's screens are listed.
import icons { Icon }
import ../navigation
import ../rules/screen_cautions { screen_cautions }
import ../rules/flow { Flow, Name, Screen, ScreenId, read_name }
import ../rules/twins { Side }
import ../state
import ./name_field { NameField }
import ./phone { KindIcon }
import ./screen_editor { ScreenEditor }

pub view Screens() {
  <div class="tab-page">
    <hgroup>
      <h2>"List each app's screens"</h2>
      <p>
        "Open a screen to say what kind it is and where its actions lead. A destination that isn't listed yet is added for you."
      </p>
    </hgroup>
    <div class="halves">
      for side in Side.all { <AppScreens side={side}/> }
    </div>
  </div>
}

view AppScreens(side: Side) {
  var open_id: ScreenId? = if navigation.sought is some((app, id)) and app == side {
    id
  } else {
    none
  }

  live flow = state.twins.flow(side)
  live cautions = screen_cautions(@flow).group_by(it => it.0)

  task go_to_sought_screen {
    id = @open_id else return
    Window.focus("screen-{side.name}-{id}")
    Window.scroll_to("screen-{side.name}-{id}")
  }

  <section class="panel app" data-side={side} aria-label="{@flow.name} screens">
    <header>
      <NameField
        label={if side == :left { "Name of the first app" } else { "Name of the second app" }}
        name={@flow.name}
        taken={[state.twins.flow(side.other()).name]}
        class="app-title"
        on.rename={state.edit_flow(side, it => it.rename(value))}
      />
      <span class="muted count">{@flow.screens.size.with_noun("screen", "screens")}</span>
    </header>
    <ul tabindex="-1">
      for id in @flow.screens.keys() {
        screen = @flow.screens.get(id) else continue
        <li class.open={@open_id == id}>
          <button
            id="screen-{side.name}-{id}"
            class="plain summary"
            aria-label="{screen.title} in {@flow.name}"
            aria-expanded={@open_id == id}
            on.click={@open_id = if @open_id == id { none } else { id }}
          >
            <Overview flow={@flow} screen={screen} is_start={id == @flow.start}/>
          </button>
          for (_, caution) in @cautions.get(id) else [] key caution {
            <p class="caution"><Icon name={icons.triangle_alert}/>{caution.text()}</p>
          }
          if @open_id == id { <ScreenEditor side={side} id={id} screen={screen}/> }
        </li>
      }
    </ul>
    <NewScreen side={side} on.add={@open_id = value}/>
  </section>
}

view Overview(flow: Flow, screen: Screen, is_start: Bool) {
  <KindIcon kind={screen.kind} is_skippable={screen.is_skippable} class="tile {screen.kind.name}"/>
  <span class="heading">
    <b>{screen.title}</b>
    if is_start { <span class="badge">"Opens here"</span> }
    if screen.kind != :ordinary { <span class="badge">{screen.kind.label}</span> }
    if screen.is_skippable { <span class="badge">"Skippable"</span> }
  </span>
  <Icon name={icons.chevron_down} class="chevron"/>
  <span class="links">
    if screen.actions.is_empty() { "No actions yet" }
    for action in screen.actions.keys() {
      <span class="way">
        <span class="app-name">{action}</span>" → {flow.screens[screen.actions[action]].title}"
        if screen.way_back == action { " " <span class="badge">"Way back"</span> }
      </span>
    }
  </span>
}

view NewScreen(side: Side, on.add: ScreenId) {
  var title = ""
  live app = state.twins.flow(side).name
  live is_taken = state.twins.flow(side).find(@title) is not none

  fn add() {
    name = read_name(@title) else return
    if @is_taken { return }
    var id = 0
    if not state.edit_flow(side, it => id = it.add_screen(name)) { return }
    on.add(id)
    @title = ""
  }

  <form on.submit={add()}>
    <input
      aria-label="New screen in {@app}"
      placeholder="Title of a new screen"
      value={edit @title}
    />
    <button aria-label="Add screen to {@app}" disabled={read_name(@title) is none or @is_taken}>
      <Icon name={icons.plus}/>"Add screen"
    </button>
    if @is_taken {
      <small class="danger" role="alert">"{@app} already has a screen with that title."</small>
    }
  </form>
}
