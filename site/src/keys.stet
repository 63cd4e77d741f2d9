// The keyboard's shortcuts.
import widgets/shortcuts { Command, Listener }
import ./pointing
import ./rules/valley { Kind }
import ./session

pub type Order = choose(Kind) | step(across: Int, down: Int) | zoom(scale: F64) | leap | undo | hint

const commands: List<Command<Order>> = [
  Command { id: :step(-1, 0), label: "Move left", keys: "left" },
  Command { id: :step(1, 0), label: "Move right", keys: "right" },
  Command { id: :step(0, -1), label: "Move back", keys: "up" },
  Command { id: :step(0, 1), label: "Move forward", keys: "down" },
  // Shift counts for "plus", as it does for any key with a name, and a US keyboard needs it for +.
  Command { id: :zoom(1.5), label: "Zoom in", keys: "shift+plus" },
  Command { id: :zoom(1.5), label: "Zoom in", keys: "plus" },
  Command { id: :zoom(1.5), label: "Zoom in", keys: "=" },
  Command { id: :zoom(1.0 / 1.5), label: "Zoom out", keys: "-" },
  Command { id: :leap, label: "Leap", keys: "l" },
  Command { id: :undo, label: "Undo", keys: "mod+z" },
  Command { id: :hint, label: "Hint", keys: "h" },
]
  + Kind.all.map(kind => Command {
    id: Order.choose(kind),
    label: kind.title,
    keys: "{Int(kind) + 1}",
  })

var listener = Listener()

pub fn press(event: KeyEvent) {
  order = @listener.press(event, commands) else return
  match order {
    :choose(kind) => session.choose(kind)
    :step(across, down) => pointing.step_cursor(across, down)
    :zoom(scale) => pointing.zoom(scale)
    :leap => session.leap()
    :undo => session.undo()
    :hint => pointing.show_hint()
  }
}
