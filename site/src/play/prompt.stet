// Says whose turn it is, what they can do, and what the move that they're pointing at would do.
import icons { Icon }
import ../rules/fleet { Vehicle, all_vehicles, name_of }
import ../rules/game { Game }
import ../session
import ../words { listed, place_name }
import ./controls

pub view Prompt() {
  <section class="prompt {session.game.turn.name}">
    if controls.vehicle is some(vehicle) { <ParkingPrompt vehicle={vehicle}/> }
  </section>
}

view ParkingPrompt(vehicle: Vehicle) {
  <h2>"{session.game.turn.title} to load"</h2>
  if controls.preview is some(next) and shut_out_warning(session.game, next) is some(warning) {
    <p class="advice danger">{warning}</p>
  } else {
    <p class="advice">
      "Choose a place on the deck for {name_of(vehicle)}. Later it has to leave by the yellow ramp."
    </p>
  }
  <div class="row">
    <button on.click={controls.rotate()}>
      <Icon name={icons.rotate_cw}/>
      if controls.is_lengthwise { "Lengthwise" } else { "Crosswise" }
    </button>
    if controls.aim is some(aim) {
      <button class="primary" on.click={controls.confirm()}>
        "Park at {place_name(aim.end())}"
      </button>
    }
  </div>
}

fn shut_out_warning(game: Game, next: Game) -> Text? {
  losers = all_vehicles.filter(vehicle => {
    game.position.is_waiting(vehicle) and next.position.layout.places[vehicle] == :shut_out
  })

  if losers.is_empty() { return none }
  rival = game.turn.rival()
  refunds = next.score(rival) - game.score(rival)
  names = if losers.size > 3 { "{losers.size} vehicles" } else { listed(losers.map(name_of)) }
  "Parking here shuts out {names}"
    + if refunds > 0 { ", and pays {rival.title} {refunds}." } else { "." }
}
