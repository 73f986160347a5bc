// The keyboard shortcuts that work anywhere on the page.
import widgets/shortcuts { Command }
import ./playback
import ./stroke { Tool }
import ./workshop

pub type Action = start | pause | step(ticks: Int) | undo | redo | cancel_drag | pick(Tool)

const always_there: List<Command<Action>> = [
  Command { id: :start, label: "Start the machine", keys: "s" },
  Command { id: :pause, label: "Play or pause", keys: "p" },
  Command { id: :step(-1), label: "One tick back", keys: "," },
  Command { id: :step(1), label: "One tick forward", keys: "." },
  Command { id: :undo, label: "Undo", keys: "mod+z" },
  Command { id: :redo, label: "Redo", keys: "mod+shift+z" },
  Command { id: :cancel_drag, label: "Cancel a drag", keys: "escape" },
  Command { id: :pick(:eraser), label: "Eraser", keys: "e" },
]

pub live commands = always_there + List.filled_by(workshop.parts.size, index => tool_command(index))

fn tool_command(index: Int) -> Command<Action> {
  tool = Tool.lay(workshop.parts[index])
  Command { id: Action.pick(tool), label: tool.title(), keys: "{index + 1}" }
}

var listener = shortcuts.Listener()

pub fn run_shortcut(event: KeyEvent) {
  chosen = @listener.press(event, @commands) else return
  match chosen {
    :start => playback.start()
    :pause => playback.toggle_pause()
    :step(ticks) => playback.seek(playback.tick + ticks)
    :undo => workshop.undo_edit()
    :redo => workshop.redo_edit()
    :cancel_drag => workshop.cancel_all_drags()
    :pick(tool) => workshop.pick(tool)
  }
}
