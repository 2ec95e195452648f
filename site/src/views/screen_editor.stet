// The form for one screen. Each change is saved as it's made.
import icons { Icon }
import unicode
import widgets/combobox
import widgets/toasts
import ../rules/flow { Kind, Name, Screen, ScreenId, read_name }
import ../rules/renaming { Action }
import ../rules/twins { Side }
import ../state
import ./name_field { NameField }

pub view ScreenEditor(side: Side, id: ScreenId, screen: Screen) {
  live flow = state.twins.flow(side)
  live other_titles =
    @flow.screens.filter_map((other, it) => if other == id { none } else { Text(it.title) })

  fn remove() {
    title = copy screen.title
    if not state.edit_flow(side, it => it.remove_screen(id)) { return }
    toasts.show("Deleted “{title}” and the actions that led to it. Undo brings them back.")
  }

  <div class="editor" role="group" aria-label="Edit {screen.title}">
    <div class="basics">
      <div>
        <span class="eyebrow">"Title"</span>
        <NameField
          label="Title"
          name={screen.title}
          taken={@other_titles}
          on.rename={state.edit_flow(side, it => it.retitle(id, value))}
        />
      </div>
      <div>
        <span class="eyebrow">"Kind"</span>
        <select
          aria-label="Kind"
          value={screen.kind}
          on.change={state.edit_flow(side, it => it.set_kind(id, value))}
        >
          for kind in Kind.all { <option value={kind.name}>{kind.label}</option> }
        </select>
      </div>
    </div>
    <label>
      <input
        type="checkbox"
        checked={screen.is_skippable}
        disabled={screen.kind.is_safeguard()}
        on.change={state.edit_flow(side, it => it.set_skippable(id, checked))}
      />
      "Purely informational, so skip it"
    </label>
    if screen.kind.is_safeguard() {
      <small class="locked">
        <Icon name={icons.lock}/>"A confirmation or an identity check can never be skipped."
      </small>
    }
    <span class="eyebrow">"Actions, and where they lead"</span>
    for i, action in screen.actions.keys() key i {
      <ActionRow side={side} id={id} screen={screen} action={action}/>
    }
    <NewAction side={side} id={id} screen={screen}/>
    if screen.can_have_way_back() { <WayBack side={side} id={id} screen={screen}/> }
    if id != @flow.start {
      <div class="row">
        <button class="small ghost" on.click={state.edit_flow(side, it => it.open_on(id))}>
          <Icon name={icons.flag}/>"Open the app here"
        </button>
        <button class="small ghost end" on.click={remove()}>
          <Icon name={icons.trash_2}/>"Delete screen"
        </button>
      </div>
    }
  </div>
}

view ActionRow(side: Side, id: ScreenId, screen: Screen, action: Text) {
  live screens = state.twins.flow(side).screens

  fn redirect(destination: ScreenId) {
    name = Name.of(action) else return
    state.edit_flow(side, it => it.link(id, name, destination))
  }

  <div class="action">
    <NameField
      label="Name of {action}"
      name={action}
      taken={screen.actions.keys().filter(other => other != action)}
      on.rename={state.rename_action(Action { side, screen: id, name: action }, value)}
    />
    <Icon name={icons.arrow_right} class="arrow"/>
    <select
      aria-label="Where {action} leads"
      value={screen.actions.get(action) else id}
      on.change={redirect(value)}
    >
      for other in @screens.keys() {
        <option value="{other}">{@screens.get(other)?.title else ""}</option>
      }
    </select>
    <button
      class="ghost icon"
      aria-label="Remove {action}"
      on.click={
        if event.click_count < 2 { state.edit_flow(side, it => it.remove_action(id, action)) }
      }
    >
      <Icon name={icons.x}/>
    </button>
  </div>
}

// No action's name is blank, so a blank value stands for no way back.
view WayBack(side: Side, id: ScreenId, screen: Screen) {
  fn choose(name: Text) {
    state.edit_flow(side, it => it.set_way_back(id, if name.is_empty() { none } else { name }))
  }

  <span class="eyebrow">"Way back"</span>
  <select aria-label="Way back" value={screen.way_back else ""} on.change={choose(value)}>
    <option value="">"No way back"</option>
    for action in screen.actions.keys() { <option value={action}>{action}</option> }
  </select>
  <small class="muted">
    "If you pick one, and it leads back, the screen is skipped by its other action."
  </small>
}

view NewAction(side: Side, id: ScreenId, screen: Screen) {
  var name = ""
  var destination = ""
  live flow = state.twins.flow(side)
  live is_taken =
    screen.actions.any((other, _) => unicode.name_key(other) == unicode.name_key(@name))
  live is_ready =
    read_name(@name) is not none and read_name(@destination) is not none and not @is_taken
  live titles = @flow.screens.values().map(it => Text(it.title)).filter(title => {
    unicode.name_key(title).contains(unicode.name_key(@destination))
  })

  fn add() {
    (some(action), some(title)) = (read_name(@name), read_name(@destination)) else return
    if @is_taken or not state.edit_flow(side, it => it.add_action(id, action, title)) { return }
    (@name, @destination) = ("", "")
    Window.focus("new-action-{side.name}")
  }

  <form class="action" on.submit={add()}>
    <input
      id="new-action-{side.name}"
      aria-label="New action"
      placeholder="New action"
      value={edit @name}
    />
    <Icon name={icons.arrow_right} class="arrow"/>
    // The list has a box of its own, or it would take a cell of the grid while it's open.
    <div>
      <combobox.Combobox
        aria-label="Where it leads"
        placeholder="Where it leads"
        text={@destination}
        options={@titles}
        on.input={@destination = value}
        on.pick={@destination = value}
      >
        view row(title) { {title} }
      </combobox.Combobox>
    </div>
    <button class="icon" aria-label="Add action" disabled={not @is_ready}>
      <Icon name={icons.plus}/>
    </button>
    if @is_taken {
      <small class="danger" role="alert">"This screen already has that action."</small>
    } else if read_name(@destination) is some(title) and @flow.find(title) is none {
      <small class="muted">"This also adds the screen “{title}”."</small>
    }
  </form>
}
