// The keyboard's shortcuts.
import widgets/shortcuts { Command }
import ./advice/advisor
import ./play/controls
import ./rules/geometry { Heading }
import ./session/person
import ./session/playback

pub type Order = aim(Heading) | next_vehicle | rotate | hint | undo | previous_move | next_move

pub live commands: List<Command<Order>> = if playback.is_reviewing {
  review_commands
} else {
  pointing_commands + play_commands
}

const pointing_commands: List<Command<Order>> = [
  Command { id: :aim(:west), label: "Point left", keys: "left" },
  Command { id: :aim(:east), label: "Point right", keys: "right" },
  Command { id: :aim(:north), label: "Point up", keys: "up" },
  Command { id: :aim(:south), label: "Point down", keys: "down" },
]

const play_commands: List<Command<Order>> = [
  Command { id: :next_vehicle, label: "Pick the next vehicle", keys: "v" },
  Command { id: :rotate, label: "Rotate", keys: "r" },
  Command { id: :hint, label: "Hint", keys: "h" },
  Command { id: :undo, label: "Undo", keys: "u" },
]

const review_commands: List<Command<Order>> = [
  Command { id: :previous_move, label: "Previous move", keys: "," },
  Command { id: :next_move, label: "Next move", keys: "." },
  Command { id: :undo, label: "Undo", keys: "u" },
]

var listener = shortcuts.Listener()

// A key that's held down goes on pointing or stepping, but takes back just one move.
pub fn press(event: KeyEvent) {
  order = @listener.press(event, @commands) else return
  if not (event.repeat and order == :undo) { carry_out(order) }
}

// The review's slider, tabs and chart need the arrow keys, so there they only point from a square.
pub fn press_on_square(event: KeyEvent) {
  if not playback.is_reviewing { return }
  if @listener.press(event, pointing_commands) is some(order) { carry_out(order) }
}

fn carry_out(order: Order) {
  match order {
    :aim(heading) => controls.nudge(heading)
    :next_vehicle => controls.pick_next()
    :rotate => controls.rotate()
    :hint => {
      advisor.hint()
      controls.focus_cursor()
    }
    :undo => person.undo()
    :previous_move => playback.step_to(playback.destination - 1)
    :next_move => playback.replay(playback.destination)
  }
}
