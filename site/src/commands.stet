// The keyboard's shortcuts.
import widgets/shortcuts { Command }
import ./pointing
import ./studio

pub type Id = undo | redo | abandon_sweep

pub const all = [
  Command { id: Id.undo, label: "Undo", keys: "mod+z" },
  Command { id: Id.redo, label: "Redo", keys: "mod+shift+z" },
  Command { id: Id.abandon_sweep, label: "Abandon the line", keys: "escape" },
]

pub fn run(id: Id) {
  match id {
    :undo => studio.undo()
    :redo => studio.redo()
    :abandon_sweep => pointing.abandon_sweep()
  }
}
