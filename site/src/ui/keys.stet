// The keyboard's shortcuts.
import widgets/shortcuts { Command, Listener }
import ../editing/gesture { Tool, grid }
import ../job/shade { cell }
import ../rules/geometry { Point }
import ./editor { apply }
import ./toolbar { ToolButton }
import ./workspace

pub type Action = take_tool(Tool) | remove | cancel | undo | redo

const editing_commands: List<Command<Action>> = [
  Command { id: :remove, label: "Remove or unpin", keys: "delete" },
  Command { id: :cancel, label: "Cancel or deselect", keys: "escape" },
  Command { id: :undo, label: "Undo", keys: "mod+z" },
  Command { id: :redo, label: "Redo", keys: "mod+shift+z" },
]

// These work too, but the help doesn't list them.
const other_habits: List<Command<Action>> = [
  Command { id: :remove, label: "Remove or unpin", keys: "backspace" },
  Command { id: :redo, label: "Redo", keys: "mod+y" },
]

pub live commands = ToolButton.all.map(tool_command) + editing_commands

var listener = Listener()

fn tool_command(button: ToolButton) -> Command<Action> {
  Command { id: :take_tool(button.tool), label: button.label, keys: button.keys }
}

// This is apart so that the proofs about pins, which read `press_anywhere`, needn't parse the keys.
fn action_for(event: KeyEvent) -> Action? { @listener.press(event, @commands + other_habits) }

pub fn press_anywhere(event: KeyEvent) {
  chosen = action_for(event) else return
  match chosen {
    :take_tool(tool) => editor.take_tool(tool)
    :cancel | :undo | :redo | :remove if editor.gesture is not none => editor.cancel()
    :cancel if editor.selected is not none => editor.select(none)
    :cancel => editor.take_tool(:select)
    :remove => apply(draft => draft.remove_selected())
    :undo => workspace.step_back()
    :redo => workspace.step_forward()
  }
}

// Elsewhere on the page, these keys scroll and press buttons.
pub fn press_on_plan(event: KeyEvent) {
  if editor.gesture is not none or event.ctrl or event.meta or event.alt { return }
  match event.key {
    "ArrowLeft" => nudge(-1, 0, event.shift)
    "ArrowRight" => nudge(1, 0, event.shift)
    "ArrowUp" => nudge(0, 1, event.shift)
    "ArrowDown" => nudge(0, -1, event.shift)
    "Enter" if editor.tool == :select => editor.select_next(if event.shift { -1 } else { 1 })
    "Enter" => {
      editor.press_at(editor.aim, 2)
      editor.release()
    }
    else => return
  }

  event.prevent_default()
}

// Moves what's selected, or else where the tool is aimed.
fn nudge(across: Int, up: Int, is_far: Bool) {
  is_aiming = editor.selected is none and editor.tool != :select
  is_shade = editor.selected is some(:mark(name)) and editor.face.mark(name)?.kind == :shade
  step = if is_far { 12 } else if is_aiming { grid } else if is_shade { cell } else { 1 }
  offset = Point(across * step, up * step)
  if is_aiming { return editor.move_aim(offset) }
  apply(draft => draft.move_selected(editor.roof, offset))
}
