// What's said across the deck while it's empty, at the start of a game and at its end.
import ./play/controls
import ./review/awkward_parking { AwkwardParking }
import ./review/inquiry
import ./session
import ./session/person
import ./session/playback

pub view Banner() {
  if playback.moment == 0 and person.may_move and controls.aim is none {
    <div class="banner">
      <strong>"Pack the deck, then race off it"</strong>
      <p>
        "The sooner a vehicle is ashore, the more it earns. Pick a square to park your first one."
      </p>
    </div>
  } else if playback.game.phase == :over and not playback.game.is_gridlocked() {
    <Finale/>
  }
}

view Finale() {
  <div class="banner">
    <strong>{cheer()}</strong>
    if inquiry.worst_parking is some(worst) { <AwkwardParking worst={worst}/> }
  </div>
}

fn cheer() -> Text {
  winner = playback.game.winner() else return "Honors even"
  if session.setup.skill is none { return "Well dispatched, {winner.title}!" }
  if session.setup.computer_for(winner) is some(skill) {
    "The {skill.name} wins"
  } else {
    "You win!"
  }
}
