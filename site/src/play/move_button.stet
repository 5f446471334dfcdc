// A button in the panel that makes a move.
import ../rules/game { Move }
import ./controls

pub view MoveButton(move: Move, label: Str, ...button) {
  // The second half of a double click would land on the button for the next move.
  <button on.click={if event.click_count <= 1 { controls.make(move) }} ...>
    {label}
  </button>
}
