// Matches the squares that a player can point at with the moves that they can make.
import ../rules/fleet { Vehicle }
import ../rules/game { Drive, Game, Move }
import ../rules/geometry { Pose, Square }
import ../rules/road { end_of }

// `square` is the one to point at for this move.
pub data Choice { move: Move, drive: Drive, square: Square }

pub fn Choice.end(self) -> Pose { end_of(@drive.route) }

pub fn parking_choices(game: Game, vehicle: Vehicle) -> List<Choice> {
  game.position.ways_to_park(vehicle).map(route => Choice {
    move: :park(vehicle, end_of(route)),
    drive: Drive { vehicle, route },
    square: end_of(route).aligned().squares()[(end_of(route).length - 1) / 2],
  })
}

// The place that's best centered on the square. It lies the other way if it has to.
pub fn parking_at(choices: [Choice], square: Square, is_lengthwise: Bool) -> Choice? {
  choices
    .filter(choice => choice.end().covers(square))
    .min_by(
      choice => (
        choice.end().heading.is_lengthwise() != is_lengthwise,
        (choice.square.x - square.x).abs() + (choice.square.y - square.y).abs(),
      )
    )
}
