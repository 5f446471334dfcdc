import ./rules/fleet { Player, length_of }
import ./rules/geometry { Pose, Square }
import ./scene/ship { Ship, view_box }
import ./scene/track { standing_at }
import ./scene/vehicles { Figure }

view Page() {
  <main class="stage">
    <svg viewBox={view_box(:puffin)} role="img" aria-label="The deck">
      <Ship ferry={:puffin} has_crossed={false}/>
      for player in Player.all {
        for row, vehicle in player.fleet() key row {
          front = Square { x: 3 + 4 * Int(player), y: row }
          <Figure
            vehicle={vehicle}
            stance={standing_at(Pose { front, heading: :east, length: length_of(vehicle) })}
          />
        }
      }
    </svg>
  </main>
}
