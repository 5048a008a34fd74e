// The keyboard shortcuts.
import widgets/shortcuts { Command, Listener }
import ../drawing/tracks { Heading }
import ../rules/net { Kind }
import ./desk
import ./editor
import ./replay

pub type Action =
  | add(Kind)
  | nudge(Heading)
  | nudge_in_lane
  | rename
  | delete
  | undo
  | redo
  | walk
  | back
  | forward
  | finish
  | help

pub const listed: List<Command<Action>> = [
  Command { id: :add(:start), label: "Add a start", keys: "s" },
  Command { id: :add(:task), label: "Add a task", keys: "t" },
  Command { id: :add(:choice), label: "Add a choice", keys: "c" },
  Command { id: :add(:parallel), label: "Add a parallel diamond", keys: "p" },
  Command { id: :add(:end), label: "Add an ending", keys: "e" },
  Command { id: :add(:branch_end), label: "Add a branch ending", keys: "b" },
  Command { id: :nudge_in_lane, label: "Move right, widening the lane", keys: "shift+right" },
  Command { id: :rename, label: "Rename", keys: "f2" },
  Command { id: :delete, label: "Delete", keys: "delete" },
  Command { id: :undo, label: "Undo", keys: "mod+z" },
  Command { id: :redo, label: "Redo", keys: "mod+shift+z" },
  Command { id: :walk, label: "Walk through it", keys: "w" },
  Command { id: :back, label: "Step back in a run", keys: "left" },
  Command { id: :forward, label: "Step forward in a run", keys: "right" },
  Command { id: :finish, label: "End a run, or deselect", keys: "escape" },
  Command { id: :help, label: "Help", keys: "?" },
]

// These work too, but have no row in the help.
const unlisted: List<Command<Action>> = [
  Command { id: :delete, label: "Delete", keys: "backspace" },
  Command { id: :redo, label: "Redo", keys: "mod+y" },
  Command { id: :nudge(:left), label: "Move left", keys: "left" },
  Command { id: :nudge(:right), label: "Move right", keys: "right" },
  Command { id: :nudge(:up), label: "Move up", keys: "up" },
  Command { id: :nudge(:down), label: "Move down", keys: "down" },
]

var listener = Listener()

pub var shows_help = false

pub fn show_help(is_shown: Bool) { @shows_help = is_shown }

pub fn press(key: KeyEvent) {
  usable = (listed + unlisted).filter(command => applies(command.id))

  // These work in a field or a menu too. The browser's own Undo would erase the last typing, even
  // if that was somewhere else, and wasn't the last change.
  history = usable.filter(command => command.id is :undo | :redo)
  if @listener.press(KeyEvent { ..key, in_text_field: false }, history) is some(chosen) {
    return perform(chosen)
  }

  // An open menu passes on the keys that it has no use for, but they weren't meant for the map.
  if not Window.find("[role=menu]:focus, [role=menu] :focus", "role").is_empty() { return }
  if @listener.press(key, usable) is some(chosen) { perform(chosen) }
}

fn applies(chosen: Action) -> Bool {
  match chosen {
    :add(kind) => replay.playback is none and editor.spot.suits(kind)
    :nudge(_) | :nudge_in_lane => editor.selection is :step(_)
    :back | :forward => replay.playback is not none
    else => true
  }
}

fn perform(chosen: Action) {
  match chosen {
    :add(kind) => editor.add(kind)
    :nudge(heading) => editor.nudge(heading)
    :nudge_in_lane => editor.nudge_in_lane()
    :rename => Window.focus("name")
    :delete => editor.delete_selected()
    :undo => desk.undo_change()
    :redo => desk.redo_change()
    :walk => replay.start_walk(desk.chart.net())
    :back => replay.step_back()
    :forward => replay.step_forward()
    :finish => {
      replay.stop()
      editor.select(:nothing)
    }
    :help => show_help(true)
  }
}
