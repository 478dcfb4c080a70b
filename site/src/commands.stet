// The keyboard's shortcuts.
import widgets/shortcuts { Command }
import ./pointing
import ./studio

pub type Id = undo | redo | let_go

pub const all = [
  Command { id: Id.undo, label: "Undo", keys: "mod+z" },
  Command { id: Id.redo, label: "Redo", keys: "mod+shift+z" },
  Command { id: Id.let_go, label: "Let go of the line or rock", keys: "escape" },
]

pub fn run(id: Id) {
  match id {
    :undo => studio.undo()
    :redo => studio.redo()
    :let_go => pointing.let_go()
  }
}
