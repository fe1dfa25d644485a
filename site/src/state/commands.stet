// What the page's main buttons and its shortcuts do.
import widgets/shortcuts { Command }
import ../rules/notebook { Group }
import ./ending
import ./session
import ./sorting { Tool }
import ./viewing
import ./watch

pub type Dialog = new_night | help

pub var dialog: Dialog? = none

pub fn open(dialog: Dialog) { @dialog = dialog }
pub fn close_dialog() { @dialog = none }

pub type Deed = go_on | take_up(Tool) | choose(Group) | toggle_chart | undo | redo | help

// The shortcuts that work just now.
pub live available: List<Command<Deed>> = @for_night + @for_sorting + [
  Command { id: Deed.toggle_chart, label: "Whole night", keys: "w" },
  Command { id: Deed.help, label: "Help", keys: "?" },
]

live for_night: List<Command<Deed>> = if watch.phase == :watching {
  [Command { id: Deed.go_on, label: "Expose, or skip ahead", keys: "e" }]
} else {
  []
}

live for_sorting: List<Command<Deed>> = if watch.phase == :developed {
  []
} else {
  sorting.tools.map(tool => Command { id: Deed.take_up(tool), label: tool.label, keys: tool.key })
    + session.game.groups().map(group => {
      Command { id: Deed.choose(group), label: "Group {group.letter}", keys: "{Int(group) + 1}" }
    })
    + [
      Command { id: Deed.undo, label: "Undo", keys: "mod+z" },
      Command { id: Deed.redo, label: "Redo", keys: "mod+shift+z" },
    ]
}

pub fn run(deed: Deed) {
  match deed {
    :go_on => go_on()
    :take_up(tool) => sorting.take_up(tool)
    :choose(group) => sorting.choose(group)
    :toggle_chart => viewing.toggle_chart()
    :undo => session.undo()
    :redo => session.redo()
    :help => open(:help)
  }
}

// Takes the night's next step, whatever that is.
pub fn go_on() {
  if watch.is_exposing { return watch.skip_ahead() }
  if watch.expose.running { return }
  match watch.phase {
    :watching => {
      viewing.look(:present)
      watch.expose()
    }
    :dawn => ending.develop()
    :developed => open(:new_night)
  }
}
