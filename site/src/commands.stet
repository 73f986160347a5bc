// The keyboard shortcuts that work anywhere on the page.
import widgets/shortcuts { Command }
import ./author
import ./edits
import ./furniture { Furniture }
import ./hand
import ./open_order
import ./playback
import ./room { every_part }
import ./stroke { Tool, bolting }

pub type Action = start | pause | step(ticks: Int) | undo | redo | cancel_drag | pick(Tool)

const always_there: List<Command<Action>> = [
  Command { id: :start, label: "Start the machine", keys: "s" },
  Command { id: :pause, label: "Play or pause", keys: "p" },
  Command { id: :step(-1), label: "One tick back", keys: "," },
  Command { id: :step(1), label: "One tick forward", keys: "." },
  Command { id: :cancel_drag, label: "Cancel a drag", keys: "escape" },
]

const for_playing: List<Command<Action>> = [
  Command { id: :undo, label: "Undo", keys: "mod+z" },
  Command { id: :redo, label: "Redo", keys: "mod+shift+z" },
  picking(:eraser, "e"),
]

const for_editing = Furniture.all.map(item => picking(:furnish(item.tile), item.keys))
  + [picking(:furnish(:floor), "e")]

pub live commands = always_there
  + if author.is_editing {
    for_editing + numbered(every_part.map(bolting))
  } else {
    for_playing + numbered(open_order.parts.map(part => Tool.lay(part)))
  }

fn numbered(tools: [Tool]) -> List<Command<Action>> {
  List.filled_by(tools.size, index => picking(tools[index], "{index + 1}"))
}

fn picking(tool: Tool, keys: shortcuts.Keys) -> Command<Action> {
  Command { id: Action.pick(tool), label: tool.title(), keys }
}

var listener = shortcuts.Listener()

pub fn run_shortcut(event: KeyEvent) {
  chosen = @listener.press(event, @commands) else return
  match chosen {
    :start => playback.start()
    :pause => playback.toggle_pause()
    :step(ticks) => playback.seek(playback.tick + ticks)
    :undo => edits.undo_step()
    :redo => edits.redo_step()
    :cancel_drag => hand.cancel_all_drags()
    :pick(tool) => hand.pick(tool)
  }
}
