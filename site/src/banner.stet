// What's said across the deck while it's empty, at the start of a game and at its end.
import ./play/controls
import ./review/inquiry
import ./review/tally { most_awkward }
import ./rules/fleet { name_of, owner_of }
import ./session

pub view Banner() {
  if session.moment == 0 and session.takes_moves and controls.aim is none {
    <div class="banner">
      <strong>"Pack the deck, then race off it"</strong>
      <p>
        "The sooner a vehicle is ashore, the more it earns. Pick a square to park your first one."
      </p>
    </div>
  } else if session.game.phase == :over and not session.game.is_gridlocked() {
    <Finale/>
  }
}

view Finale() {
  live worst = most_awkward(session.history, inquiry.delays)

  <div class="banner">
    <strong>{cheer()}</strong>
    if @worst is some(tally) {
      <p>
        "The most awkward parking was {name_of(tally.vehicle)} at "
        <span>{tally.place}</span>
        ". It held {owner_of(tally.vehicle).rival().title} up "
        "{tally.rival_delays.with_noun("time", "times")}."
      </p>
      <button on.click={inquiry.show_parking(tally.vehicle)}>"See that parking"</button>
    }
  </div>
}

fn cheer() -> Text {
  winner = session.game.winner() else return "Honors even"
  if session.setup.skill is none { return "Well dispatched, {winner.title}!" }
  if session.setup.computer_for(winner) is some(skill) {
    "The {skill.name} wins"
  } else {
    "You win!"
  }
}
