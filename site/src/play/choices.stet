// Matches the squares that a player can point at with the moves that they can make.
import ../rules/deck { is_aboard }
import ../rules/fleet { Vehicle }
import ../rules/game { Drive, Game, Move }
import ../rules/geometry { Pose, Square }
import ../rules/road { end_of }

// `square` is the one to point at for this move.
pub data Choice { move: Move, drive: Drive, square: Square, is_detour: Bool = false }

pub fn Choice.end(self) -> Pose { end_of(@drive.route) }

pub fn Choice.is_exit(self) -> Bool { not is_aboard(@square) }

pub fn choices_for(game: Game, vehicle: Vehicle) -> List<Choice> {
  if game.phase == :loading {
    parking_choices(game, vehicle)
  } else {
    maneuver_choices(game, vehicle)
  }
}

// A maneuver is chosen by the square where its leading end stops, which no other one shares.
fn maneuver_choices(game: Game, vehicle: Vehicle) -> List<Choice> {
  parked = game.position.layout.pose_of(vehicle) else return []
  game.position.maneuvers_of(vehicle).map(maneuver => {
    route = maneuver.route(parked)
    Choice {
      move: :drive(vehicle, maneuver),
      drive: Drive { vehicle, route, in_reverse: maneuver.in_reverse },
      square: ramp_foot(end_of(route)),
      is_detour: game.position.distances.is_detour(route),
    }
  })
}

// A turn can carry a vehicle's front well up the ramp, so an exit is marked at the ramp's foot.
fn ramp_foot(end: Pose) -> Square {
  end.squares().first_where(square => not is_aboard(square)) else end.front
}

fn parking_choices(game: Game, vehicle: Vehicle) -> List<Choice> {
  game.position.ways_to_park(vehicle).map(route => Choice {
    move: :park(vehicle, end_of(route)),
    drive: Drive { vehicle, route },
    square: end_of(route).aligned().squares()[(end_of(route).length - 1) / 2],
  })
}

// The place that's best centered on the square. It lies the other way if it has to.
pub fn parking_at(choices: [Choice], square: Square, is_lengthwise: Bool) -> Choice? {
  choices
    .filter(choice => choice.end().covers(square))
    .min_by(
      choice => (
        choice.end().heading.is_lengthwise() != is_lengthwise,
        (choice.square.x - square.x).abs() + (choice.square.y - square.y).abs(),
      )
    )
}
