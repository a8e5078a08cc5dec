// The bench's keyboard shortcuts.
import widgets/shortcuts { Command }
import ./bench
import ./parts { Position }
import ./work

pub type Key = pull(Position) | set(Int) | adjust(Int) | x_ray

const bolt_keys: List<shortcuts.Keys> = ["1", "2", "3", "4", "5", "6", "7", "8", "9", "0", "q", "w"]

pub const tool_commands: List<Command<Key>> = [
  Command { id: :set(8), label: "Set 8 N·m", keys: "a" },
  Command { id: :set(16), label: "Set 16 N·m", keys: "s" },
  Command { id: :set(24), label: "Set 24 N·m", keys: "d" },
  Command { id: :adjust(-1), label: "1 N·m less", keys: "," },
  Command { id: :adjust(1), label: "1 N·m more", keys: "." },
  Command { id: :x_ray, label: "X-ray on or off", keys: "x" },
]

var listener = shortcuts.Listener()

live bolt_commands = List.filled_by(work.cover.bolt_count, i => {
  Command { id: Key.pull(i), label: "Pull bolt {i + 1}", keys: bolt_keys[i] }
})

pub fn press(event: KeyEvent) {
  pressed = @listener.press(event, @bolt_commands + tool_commands) else return

  // A key that's held down winds the wrench along its scale. Any other counts as one press.
  if event.repeat and pressed is not :adjust(_) { return }
  match pressed {
    :pull(bolt) => bench.pull(bolt)
    :set(torque) => bench.set_torque(torque)
    :adjust(change) => bench.set_torque(work.torque + change)
    :x_ray => bench.show_forces(not bench.shows_forces)
  }
}
