// Starting and deleting tries, and going from one game to another.
import widgets/toasts
import ../rules/fleet { Vehicle }
import ../session
import ../tries/games { Slot, max_tries }
import ./playback

// Starts a try from the moment that the review shows.
pub fn play_from_here() { start_try(playback.destination, none) }

// Starts a try just before the parking that's at this position in the history.
pub fn try_another_place(index: Size) { start_try(index, session.history.moves[index].vehicle()) }

fn start_try(count: Size, vehicle: Vehicle?) {
  if not playback.is_reviewing { return }
  if session.start_try(count, vehicle) {
    settle_and_focus("try-bar")
  } else {
    toasts.show("At most {max_tries} tries are kept. Delete one to start another.", kind: :warning)
  }
}

// Shows the try in this slot, or the real game if there's none.
pub fn go_to(slot: Slot?) {
  session.go_to(slot)
  settle_and_focus("try-bar")
}

// The focus stays on the result, since a scroll would bring other buttons under the finger.
pub fn back_to_real_game() {
  session.go_to(none)
  settle_and_focus("result")
}

pub fn delete_try(slot: Slot) {
  if session.games.shown == slot { playback.settle() }
  session.delete_try(slot)
}

// The focus has to move, since the control that was pressed may be far down the panel, or gone.
fn settle_and_focus(id: Str) {
  playback.settle()
  Window.focus(id)
}
