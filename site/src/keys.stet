// What the keyboard can do. One list feeds both the keys and the help.
import widgets/shortcuts { Command }
import ./planner

pub type Action = undo | redo | cancel

pub const commands = [
  Command { id: Action.undo, label: "Undo", keys: "mod+z" },
  Command { id: Action.redo, label: "Redo", keys: "mod+shift+z" },
  Command { id: Action.cancel, label: "Let go of the pole", keys: "escape" },
]

pub fn run(action: Action) {
  match action {
    :undo => if planner.is_dragging { planner.cancel_drag() } else { planner.undo_change() }
    :redo => planner.redo_change()
    :cancel => if planner.is_dragging { planner.cancel_drag() } else { planner.select(none) }
  }
}

// An arrow key moves the selected pole by a foot, or by ten with Shift.
pub fn nudge_selected(event: KeyEvent) {
  pole = planner.selected else return
  if event.ctrl or event.meta or event.alt { return }
  feet = if event.shift { 10 } else { 1 }
  match event.key {
    "ArrowLeft" => planner.nudge(pole, -feet, 0)
    "ArrowRight" => planner.nudge(pole, feet, 0)
    "ArrowUp" => planner.nudge(pole, 0, -feet)
    "ArrowDown" => planner.nudge(pole, 0, feet)
    else => return
  }

  event.prevent_default()
}
