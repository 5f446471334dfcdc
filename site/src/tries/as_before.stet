// Offers the player their old parking, or says that they have none.
import ../news { describe_shut_out }
import ../play/move_button { MoveButton }
import ../session
import ../session/playback
import ../words { place_name, short_name }
import ./old_parking { old_parking }

pub view AsBefore() {
  live found = old_parking(session.games.real, playback.game)
  live outcome = describe_shut_out(playback.game, try playback.game.after(try @found))

  <div class="as-before">
    if @found is some(:park(vehicle, pose)) {
      <MoveButton
        move={:park(vehicle, pose)}
        label="Park {short_name(vehicle)} at {place_name(pose)} as before"
      />
      if @outcome is some(outcome) { <p class="danger">"It shuts out {outcome}"</p> }
    } else {
      <p class="muted">"{playback.game.turn.title} has no old parking that's still open."</p>
    }
  </div>
}
