// The picture of the game, with a button over each square.
import ./play/controls
import ./rules/boarding { at_stern }
import ./rules/deck { columns, rows }
import ./rules/fleet { Vehicle, all_vehicles, length_of, name_of }
import ./rules/geometry { Square }
import ./scene/marks { Dot, Outline, RouteLine }
import ./scene/ship { Ship, view_box }
import ./scene/track { standing_at }
import ./scene/vehicles { Figure }
import ./session
import ./words { square_name }

pub view Board() {
  live ferry = session.game.position.layout.deck

  <svg class="board" viewBox={view_box(@ferry)} role="group" aria-label="The deck">
    <g aria-hidden="true">
      <Ship ferry={@ferry} has_crossed={session.game.phase != :loading}/>
      <Traffic/>
      if controls.vehicle is some(vehicle) {
        <g class={session.game.turn.name}><ParkingMarks vehicle={vehicle}/></g>
      }
    </g>
    <g on.pointerleave={if not event.touch { controls.point_at(none) }}>
      for y in 0..rows {
        for x in 0..columns { <SquareButton square={Square { x, y }}/> }
      }
    </g>
  </svg>
}

view Traffic() {
  <g class="traffic">
    for vehicle in all_vehicles {
      pose = session.game.position.layout.pose_of(vehicle) else continue
      <Figure vehicle={vehicle} stance={standing_at(pose)} data-vehicle={name_of(vehicle)}/>
    }
  </g>
}

view ParkingMarks(vehicle: Vehicle) {
  live within_reach = Set.of(controls.choices.flat_map(choice => choice.end().squares()))
  live lane = controls.aim.map(aim => aim.drive.route[0].front.y) else 2

  for square in @within_reach key square { <Dot square={square}/> }
  <Figure vehicle={vehicle} stance={standing_at(at_stern(@lane, length_of(vehicle)))}/>
  if controls.aim is some(aim) {
    <RouteLine route={aim.drive.route}/>
    <Figure class="ghost" vehicle={vehicle} stance={standing_at(aim.end())}/>
    <Outline pose={aim.end()}/>
  }
}

view SquareButton(square: Square) {
  // A finger can't hover, so its first tap shows the move and its second makes it.
  var is_first_tap = false

  <rect
    class="square"
    class.aimed={controls.cursor == square and controls.aim is not none}
    x={square.x * 100}
    y={square.y * 100}
    width="100"
    height="100"
    role="button"
    aria-label={square_name(square)}
    on.pointermove={if not event.touch { controls.point_at(square) }}
    on.pointerdown={@is_first_tap = event.touch and controls.cursor != square}
    on.click={
      controls.point_at(square)
      if not @is_first_tap { controls.confirm() }
    }
    on.contextmenu.prevent={controls.rotate()}
  />
}
