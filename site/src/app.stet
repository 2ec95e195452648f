import icons { Icon }
import widgets/dialog
import widgets/shortcuts
import widgets/tabs
import widgets/toasts
import widgets/tooltips
import ./navigation { Tab }
import ./state
import ./views/action_names { ActionNames }
import ./views/change_lists { ChangeLists }
import ./views/differences { Differences }
import ./views/screens { Screens }
import ./views/toolbar { Toolbar }

type Command = undo | redo

const commands: List<shortcuts.Command<Command>> = [
  shortcuts.Command { id: Command.undo, label: "Undo", keys: "mod+z" },
  shortcuts.Command { id: Command.redo, label: "Redo", keys: "mod+shift+z" },
]

view Page() {
  var listener = shortcuts.Listener()

  <div
    class="page"
    on.keydown={if @listener.press(event, commands) is some(command) { run(command) }}
  >
    <header>
      <h1><Icon name={icons.footprints}/>"In Step"</h1>
      <tabs.Tabs
        id="steps"
        class="steps"
        aria-label="Steps"
        items={Tab.all}
        selected={navigation.tab}
        on.select={navigation.show(value)}
      >
        view label(tab) { {tab.label} }
      </tabs.Tabs>
      <Toolbar/>
    </header>
    <main>
      if state.is_unreadable {
        <p class="alert warning" role="alert">
          "The project that this browser had saved can't be read, so this is the example."
        </p>
      }
      <tabs.Panel id="steps">
        match navigation.tab {
          :screens => <Screens/>
          :names => <ActionNames/>
          :differences => <Differences/>
          :changes => <ChangeLists/>
        }
      </tabs.Panel>
    </main>
    <dialog.ConfirmDialog/>
    <toasts.ToastList/>
    <tooltips.Tooltips/>
  </div>
}

fn run(command: Command) {
  match command {
    :undo => state.undo_change()
    :redo => state.redo_change()
  }
}
