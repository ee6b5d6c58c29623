// The keyboard's shortcuts.
import widgets/shortcuts { Command }
import ./packing
import ./project
import ./selection
import ./views/dialogs
import ./views/dropping

type Action = pack | add | undo | redo | back_out

const commands: List<Command<Action>> = [
  Command { id: :pack, label: "Pack", keys: "p" },
  Command { id: :add, label: "Add a piece", keys: "n" },
  Command { id: :undo, label: "Undo", keys: "mod+z" },
  Command { id: :redo, label: "Redo", keys: "mod+shift+z" },
  Command { id: :back_out, label: "Stop dragging, or close the details", keys: "escape" },
]

var listener = shortcuts.Listener()

pub fn press(key: KeyEvent) {
  chosen = @listener.press(key, commands) else return
  match chosen {
    :pack => packing.repack(:fewest_switches)
    :add => dialogs.open(:new_piece)
    :undo => project.step_back()
    :redo => project.step_forward()
    :back_out => if dropping.is_dragging { dropping.cancel() } else { selection.clear() }
  }
}
