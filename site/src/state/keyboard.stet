// Working on the cap without a pointer.
import widgets/shortcuts { Command }
import ../rules/holders
import ../rules/scalp { Point }
import ./editor { Tool }
import ./pointer
import ./viewpoint
import ./workspace

pub type Action = pick_up(Tool) | undo | redo | swap_projection | zoom_in | zoom_out | escape

fn tool_command(tool: Tool) -> Command<Action> {
  Command {
    id: Action.pick_up(tool),
    label: "{tool.label} tool",
    keys: shortcuts.Keys(tool.shortcut),
  }
}

pub const commands: List<Command<Action>> = Tool.all.map(tool => tool_command(tool)) + [
  Command { id: Action.swap_projection, label: "Switch between the head and the map", keys: "v" },
  Command { id: Action.zoom_in, label: "Zoom in", keys: "=" },
  Command { id: Action.zoom_out, label: "Zoom out", keys: "-" },
  Command { id: Action.escape, label: "Cancel a drag or an outline, or deselect", keys: "escape" },
  Command { id: Action.undo, label: "Undo", keys: "mod+z" },
  Command { id: Action.redo, label: "Redo", keys: "mod+shift+z" },
]

var listener = shortcuts.Listener()

pub fn press_anywhere(event: KeyEvent) {
  chosen = @listener.press(event, commands) else return

  // A drag can't go on if its tool, its view or its sensor may have changed.
  was_dragging = pointer.gesture != :idle
  pointer.abandon()
  match chosen {
    :pick_up(tool) => editor.pick_up(tool)
    :undo => workspace.undo()
    :redo => workspace.redo()
    :swap_projection => viewpoint.swap_projection()
    :zoom_in => viewpoint.zoom_by(viewpoint.zoom_step)
    :zoom_out => viewpoint.zoom_by(1.0 / viewpoint.zoom_step)
    :escape if was_dragging => {}
    :escape => if editor.corners.is_empty() { editor.select(none) } else { editor.drop_corners() }
  }
}

pub fn press_on_picture(event: KeyEvent) {
  if event.ctrl or event.meta or event.alt or pointer.gesture != :idle { return }
  match event.key {
    "ArrowLeft" => step(Point { x: -1.0 }, event.shift)
    "ArrowRight" => step(Point { x: 1.0 }, event.shift)
    "ArrowUp" => step(Point { y: -1.0 }, event.shift)
    "ArrowDown" => step(Point { y: 1.0 }, event.shift)
    "Enter" | " " => if editor.selected is some(holder) { editor.use_tool(holder) }
    "Delete" | "Backspace" => if editor.selected is some(holder) { editor.remove(holder) }
    else => return
  }

  pointer.leave()
  event.prevent_default()
}

// Moves the selection, and takes its sensor along if `carries` is true. With nothing selected, it
// starts in the middle of the picture.
fn step(direction: Point, carries: Bool) {
  from =
    editor.selected else return editor.go_to(holders.nearest(viewpoint.camera.spot_at(Point {})))
  viewpoint.bring_into_view(holders.position(from))

  layout = copy workspace.plan.layout
  is_carrying = carries and not layout.is_free(from)
  choices = holders.all.filter(holder => not is_carrying or layout.is_free(holder))
  to = viewpoint.camera.holder_toward(from, direction, choices) else return
  if is_carrying { editor.move(from, to) }
  editor.go_to(to)
}
