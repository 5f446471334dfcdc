// Each dispatcher's score and fleet. A vehicle here is a button that picks it.
import ../rules/fleet { Player, Vehicle, length_of, name_of }
import ../rules/game { Game }
import ../rules/geometry { Pose, Square }
import ../scene/track { standing_at }
import ../scene/vehicles { Figure }
import ../session
import ../session/playback
import ../words { place_name }
import ./controls

pub view Scoreboard() {
  <div class="scoreboard">
    for player in Player.all { <Dispatcher player={player}/> }
  </div>
}

view Dispatcher(player: Player) {
  <section
    class="dispatcher {player.name}"
    class.to-move={playback.game.turn == player}
    aria-label={player.title}
  >
    <header>
      <h2>{player.title}</h2>
      if session.setup.role_of(player) is some(role) { <span class="badge">{role}</span> }
      if playback.game.phase == :racing {
        <small class="detours">
          "{playback.game.position.detours_left(player).with_noun("detour", "detours")} left"
        </small>
      }
      <strong class="score">"{playback.game.score(player)}"</strong>
    </header>
    <div class="fleet">
      for vehicle in player.fleet() { <FleetButton vehicle={vehicle}/> }
    </div>
  </section>
}

view FleetButton(vehicle: Vehicle) {
  length = length_of(vehicle)
  pose = Pose { front: Square { x: length - 1, y: 0 }, heading: :east, length }

  <button
    class="plain"
    class.gone={playback.game.position.layout.places[vehicle] is :ashore | :shut_out}
    style.flex-grow={length}
    aria-label={name_of(vehicle)}
    aria-pressed={controls.vehicle == vehicle}
    disabled={not controls.movable.has(vehicle)}
    on.click={controls.pick(vehicle)}
  >
    <svg viewBox="0 0 {length * 100} 100" aria-hidden="true">
      <Figure vehicle={vehicle} stance={standing_at(pose)}/>
    </svg>
    <small>{standing(playback.game, vehicle)}</small>
  </button>
}

fn standing(game: Game, vehicle: Vehicle) -> Text {
  match game.position.layout.places[vehicle] {
    :waiting => "quay"
    :parked(pose) => place_name(pose)
    :ashore => "+{game.earnings[vehicle]}"
    :shut_out => "out +{game.earnings[vehicle]}"
  }
}
