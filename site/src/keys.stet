// The keys for working through the queue.
import widgets/shortcuts { Command }
import ./desk
import ./inquiry
import ./verdicts

pub type Shortcut = next | previous | accept | remeasure | keep | undo

pub const commands: List<Command<Shortcut>> = [
  Command { id: :accept, label: "Accept", keys: "a" },
  Command { id: :remeasure, label: "Remeasure", keys: "r" },
  Command { id: :keep, label: "Keep", keys: "k" },
  Command { id: :next, label: "Next", keys: "n" },
  Command { id: :previous, label: "Previous", keys: "p" },
  Command { id: :undo, label: "Undo", keys: "u" },
]

var listener = shortcuts.Listener()

pub fn press(event: KeyEvent) {
  shortcut = @listener.press(event, commands) else return
  match shortcut {
    :next => desk.step(1)
    :previous => desk.step(-1)
    // A key that's held down mustn't judge trees that nobody has looked at.
    _ if event.repeat => {}
    :accept => inquiry.accept()
    :remeasure => inquiry.order_remeasurement()
    :keep => inquiry.keep()
    :undo => verdicts.undo()
  }
}
