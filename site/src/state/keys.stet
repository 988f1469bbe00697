// The keyboard shortcuts that work anywhere on the page.
import widgets/shortcuts { Command }
import ../rules/tools { Tool }
import ./desk
import ./painting

pub type Action = choose(Tool) | cancel_stroke | undo | redo

pub live commands = Tool.all.map(command_for) + editing_commands

const editing_commands: List<Command<Action>> = [
  Command { id: Action.cancel_stroke, label: "Cancel a stroke", keys: "escape" },
  Command { id: Action.undo, label: "Undo", keys: "mod+z" },
  Command { id: Action.redo, label: "Redo", keys: "mod+shift+z" },
]

fn command_for(tool: Tool) -> Command<Action> {
  Command { id: Action.choose(tool), label: tool.label, keys: tool.shortcut }
}

var listener = shortcuts.Listener()

pub fn press(event: KeyEvent) {
  chosen = @listener.press(event, @commands) else return
  match chosen {
    :choose(tool) => painting.choose_tool(tool)
    :cancel_stroke => painting.cancel()
    :undo => desk.step_back()
    :redo => desk.step_forward()
  }
}
