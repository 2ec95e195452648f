// Undo, and the ways to begin, open and save a project.
import browser
import icons { Icon }
import json
import uploads
import widgets/dialog
import widgets/menus
import widgets/toasts
import ../navigation { Tab }
import ../rules/example { example_twins }
import ../rules/project { Project, read_file }
import ../rules/twins { Twins }
import ../state
import ./help { Help }

// A bridge is part of a decision, and leaves the apps as they are.
live is_example = Twins { ..state.twins, bridges: Set() } == example_twins()

pub view Toolbar() {
  var shows_help = false

  <div class="tools">
    if @is_example { <span class="badge sample">"Example bank"</span> }
    <button
      class="ghost icon"
      aria-label="Undo"
      data-tip="Undo"
      disabled={not state.can_undo}
      on.click={state.undo_change()}
    >
      <Icon name={icons.undo_2}/>
    </button>
    <button
      class="ghost icon"
      aria-label="Redo"
      data-tip="Redo"
      disabled={not state.can_redo}
      on.click={state.redo_change()}
    >
      <Icon name={icons.redo_2}/>
    </button>
    <menus.Menu class="ghost" aria-label="New">
      view label() {
        <Icon name={icons.file_plus}/><span class="word">"New"</span>
      }
      <menus.MenuItem on.click={switch_to(Project.blank(), :screens)}>
        "Two blank apps"
      </menus.MenuItem>
      <menus.MenuItem on.click={switch_to(Project { twins: example_twins() }, :differences)}>
        "The example bank"
      </menus.MenuItem>
    </menus.Menu>
    <uploads.FileButton
      class="ghost"
      aria-label="Open a file"
      accept=".json,application/json"
      multiple={false}
      on.files={for file in value { open_file(file) }}
    >
      <Icon name={icons.folder_open}/><span class="word">"Open"</span>
    </uploads.FileButton>
    <button class="ghost" aria-label="Save to a file" on.click={save_file()}>
      <Icon name={icons.download}/><span class="word">"Save"</span>
    </button>
    <button
      class="ghost icon"
      aria-label="How it works"
      data-tip="How it works"
      on.click={@shows_help = true}
    >
      <Icon name={icons.circle_question_mark}/>
    </button>
    if @shows_help { <Help on.close={@shows_help = false}/> }
  </div>
}

// Undo doesn't outlast a reload, so this asks before it replaces anyone's work.
action switch_to(next: Project, tab: Tab) {
  skip if running

  has_work = state.current != Project.blank() and not (@is_example and state.rulings.is_empty())
  if has_work {
    detail = "To keep its screens and decisions, cancel and save it to a file first."
    if not await dialog.confirm(
      "Replace this project?",
      detail: detail,
      accept: "Replace",
      is_destructive: true,
    ) {
      return
    }
  }

  if state.replace_project(next) { navigation.show(tab) }
}

action open_file(file: File) {
  restart if running

  text = await Files.read_text(file) else return refuse_file("it isn't text")
  opened = read_file(text) catch e { return refuse_file(e.why) }
  switch_to(opened, :differences)
}

fn refuse_file(why: Str) {
  toasts.show("That file can't be opened as a project: {why}", kind: :error, duration: 15s)
}

fn save_file() {
  name = "{state.twins.left.name} and {state.twins.right.name}.json"
  Files.download(File([json.pretty(json.encode(state.current))], name))
}
