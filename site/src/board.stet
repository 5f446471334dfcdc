// The picture of the game, with a button over each square.
import ./advice/advisor
import ./play/controls
import ./play/square_button { SquareButton }
import ./review/inquiry
import ./rules/boarding { at_stern }
import ./rules/fleet { Vehicle, all_vehicles, length_of, name_of, owner_of }
import ./rules/maneuver { goes_ashore }
import ./rules/road { end_of }
import ./scene/escapes { EscapeFloor, EscapeMarks }
import ./scene/marks { Dot, Outline, RouteLine, Target }
import ./scene/motion { stance_during }
import ./scene/ship { Ship, view_box }
import ./scene/track { Stance, standing_at }
import ./scene/vehicles { Figure }
import ./session/animation
import ./session/playback

pub view Board() {
  live ferry = playback.game.position.layout.deck
  live escape = inquiry.delay?.escape else advisor.shown

  <svg class="board" viewBox={view_box(@ferry)} role="group" aria-label="The deck">
    <g aria-hidden="true">
      <Ship
        ferry={@ferry}
        has_crossed={playback.game.phase != :loading and inquiry.parking is none}
      />
      if @escape is some(escape) { <EscapeFloor escape={escape}/> }
      <Traffic/>
      if @escape is some(escape) { <EscapeMarks escape={escape}/> }
      if inquiry.parking is some(drive) {
        <g class={owner_of(drive.vehicle).name}>
          <RouteLine route={drive.route}/>
          <Outline pose={end_of(drive.route)}/>
        </g>
      }
      if controls.vehicle is some(vehicle) {
        <g class={playback.game.turn.name}>
          if playback.game.phase == :loading {
            <ParkingMarks vehicle={vehicle}/>
          } else {
            <RaceMarks vehicle={vehicle}/>
          }
        </g>
      }
    </g>
    <g on.pointerleave={if not event.touch { controls.point_at(none) }}>
      for square in controls.squares key square { <SquareButton square={square}/> }
    </g>
  </svg>
}

view Traffic() {
  <g class="traffic">
    for vehicle in all_vehicles {
      if playback.drive?.vehicle == vehicle { continue }
      pose = playback.game.position.layout.pose_of(vehicle) else continue
      <Figure
        class.leaving={controls.aim?.drive.vehicle == vehicle}
        vehicle={vehicle}
        stance={standing_at(pose)}
        data-vehicle={name_of(vehicle)}
      />
    }
  </g>
  if playback.drive is some(drive) {
    <Figure
      class="moving"
      class.fading={goes_ashore(drive.route) and animation.progress > 0.7}
      vehicle={drive.vehicle}
      stance={stance_during(drive, animation.progress)}
    />
  }
}

view ParkingMarks(vehicle: Vehicle) {
  live within_reach = Set.of(controls.choices.flat_map(choice => choice.end().squares()))
  live lane = controls.aim.map(aim => aim.drive.route[0].front.y) else 2

  for square in @within_reach key square { <Dot square={square}/> }
  <Figure vehicle={vehicle} stance={standing_at(at_stern(@lane, length_of(vehicle)))}/>
  if controls.aim is some(aim) {
    <RouteLine route={aim.drive.route}/>
    <Figure class="ghost" vehicle={vehicle} stance={standing_at(aim.end())}/>
    <Outline pose={aim.end()}/>
  }
}

view RaceMarks(vehicle: Vehicle) {
  fare = playback.game.fare() * length_of(vehicle)

  for movable in controls.movable {
    pose = playback.game.position.layout.pose_of(movable) else continue
    <Outline class.ready={movable != vehicle} pose={pose}/>
  }
  if controls.aim is some(aim) {
    <RouteLine route={aim.drive.route}/>
    if not aim.is_exit() {
      <Figure
        class="ghost"
        vehicle={vehicle}
        stance={Stance { ..standing_at(aim.end()), in_reverse: aim.drive.in_reverse }}
      />
    }
  }
  for choice in controls.choices key choice.move {
    <Target
      square={choice.square}
      is_detour={choice.is_detour}
      pay={if choice.is_exit() { fare } else { none }}
    />
  }
}
