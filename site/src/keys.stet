// What the keyboard can do. One list feeds both the keys and the help.
import widgets/shortcuts { Command }
import ./map/camera
import ./planner

pub type Action = toggle_adding | add_next | remove | undo | redo | cancel

pub const commands = [
  Command { id: Action.toggle_adding, label: "Switch between moving and adding", keys: "a" },
  Command { id: Action.add_next, label: "Add a pole toward a farm", keys: "n" },
  Command { id: Action.remove, label: "Remove the selected pole", keys: "delete" },
  Command { id: Action.remove, label: "Remove the selected pole", keys: "backspace" },
  Command { id: Action.undo, label: "Undo", keys: "mod+z" },
  Command { id: Action.redo, label: "Redo", keys: "mod+shift+z" },
  Command { id: Action.cancel, label: "Cancel a drag, stop adding or deselect", keys: "escape" },
]

pub fn run(action: Action) {
  match action {
    :toggle_adding => planner.set_adding(not planner.is_adding)
    :add_next => {
      planner.add_next_pole()
      Window.focus("pole-{planner.feeder}")
    }
    :remove => if planner.selected is some(pole) { planner.remove_pole(pole) }
    :undo => if planner.is_dragging { planner.cancel_drag() } else { planner.undo_change() }
    :redo => planner.redo_change()
    :cancel if planner.is_dragging => planner.cancel_drag()
    :cancel if planner.is_adding => planner.set_adding(false)
    :cancel => planner.select(none)
  }
}

// An arrow key moves the selected pole by a foot, or by ten with Shift. If there's none, it pans a
// map that's zoomed in.
pub fn press_arrow(event: KeyEvent) {
  if event.ctrl or event.meta or event.alt { return }
  (east, south) = match event.key {
    "ArrowLeft" => (-1, 0)
    "ArrowRight" => (1, 0)
    "ArrowUp" => (0, -1)
    "ArrowDown" => (0, 1)
    else => return
  }

  steps = if event.shift { 10 } else { 1 }
  if planner.selected is some(pole) {
    planner.nudge(pole, east * steps, south * steps)
  } else if camera.can_zoom_out {
    camera.pan(east * steps, south * steps)
  } else {
    return
  }

  event.prevent_default()
}
