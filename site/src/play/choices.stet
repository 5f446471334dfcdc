// Matches the squares that a player can point at with the moves that they can make.
import ../rules/deck { deck_squares, is_aboard }
import ../rules/fleet { Vehicle, owner_of }
import ../rules/game { Drive, Game, Move }
import ../rules/geometry { Pose, Square }
import ../rules/layout { stays_aboard }
import ../rules/maneuver { Maneuver }
import ../rules/road { Route, end_of }

part proofs/choices

// `square` is the one to point at for this move.
pub data Choice { move: Move, drive: Drive, square: Square, is_detour: Bool = false }

pub fn Choice.end(self) -> Pose { end_of(@drive.route) }

pub fn Choice.is_exit(self) -> Bool { not is_aboard(@square) }

// The vehicles that the player whose turn it is can pick.
pub fn movable_vehicles(game: Game) -> List<Vehicle> {
  claim every vehicle: Vehicle {
    result.has(vehicle) == (owner_of(vehicle) == game.turn and has_move(game, vehicle))
  }

  // Until the game is over, there's always one to pick.
  claim result.is_empty() == (game.phase == :over)

  game.turn.fleet().filter(vehicle => can_move(game, vehicle))
}

spec fn has_move(game: Game, vehicle: Vehicle) -> Bool {
  match game.phase {
    :loading => game.position.is_waiting(vehicle) and game.position.has_way_to_park(vehicle)
    :racing => any maneuver: Maneuver { game.position.allows(vehicle, maneuver) }
    :over => false
  }
}

fn can_move(game: Game, vehicle: Vehicle) -> Bool {
  claim result == has_move(game, vehicle)

  match game.phase {
    :loading => game.position.is_waiting(vehicle)
    :racing => not game.position.maneuvers_of(vehicle).is_empty()
    :over => false
  }
}

pub fn pointable_squares(game: Game) -> List<Square> {
  claim every square: Square {
    if is_aboard(square)
        or (game.phase == :racing and game.position.layout.deck.exit_ramp().is_foot(square)) {
      result.has(square)
    }
  }

  if game.phase != :racing { return deck_squares() }
  deck_squares() + game.position.layout.deck.exit_ramp().foot()
}

pub fn choices_for(game: Game, vehicle: Vehicle) -> List<Choice> {
  // Every place that the vehicle can reach is offered, and nothing else.
  claim if game.phase == :loading {
    every route: Route {
      if game.position.is_way_to_park(vehicle, route) {
        any choice in result { choice.move == :park(vehicle, end_of(route)) }
      }
    }
  }

  claim if game.phase == :loading {
    every choice in result {
      choice.move == :park(vehicle, choice.end())
        and game.position.is_way_to_park(vehicle, choice.drive.route)
    }
  }

  // Every legal maneuver is offered, and nothing else.
  claim if game.phase != :loading {
    every maneuver: Maneuver {
      if game.position.allows(vehicle, maneuver) {
        any choice in result {
          choice.move is :drive(_, offered) and offered.is_same_as(maneuver)
        }
      }
    }
  }

  claim if game.phase != :loading {
    every choice in result { is_true_to_its_maneuver(game, vehicle, choice) }
  }

  if game.phase == :loading {
    parking_choices(game, vehicle)
  } else {
    maneuver_choices(game, vehicle)
  }
}

// The choice is a legal maneuver, and has that maneuver's own route and warning.
spec fn is_true_to_its_maneuver(game: Game, vehicle: Vehicle, choice: Choice) -> Bool {
  choice.move is :drive(driven, maneuver)
    and driven == vehicle
    and game.position.allows(vehicle, maneuver)
    and game.position.layout.places[vehicle] is :parked(parked)
    and choice.drive.route == maneuver.route(parked)
    and choice.is_detour == game.position.distances.is_detour(choice.drive.route)
    and is_marked_by(choice.end(), choice.square)
}

spec fn is_marked_by(end: Pose, square: Square) -> Bool {
  if is_aboard(end.front) { return square == end.front }
  end.covers(square) and not is_aboard(square) and is_aboard(square.moved(end.heading, -1))
}

// Each legal maneuver has a square that can be pressed, that no vehicle hides, and that makes just
// that maneuver.
pub proof fn can_be_clicked(game: Game, vehicle: Vehicle, maneuver: Maneuver) {
  require game.phase == :racing and game.position.allows(vehicle, maneuver)
  claim if choices_for(game, vehicle) returns choices {
    any square in pointable_squares(game) {
      game.position.layout.vehicle_on(square) is none
        and maneuver_at(choices, square) is some(choice)
        and choice.move is :drive(driven, offered)
        and driven == vehicle
        and offered.is_same_as(maneuver)
    }
  }

  prove every choice: Choice {
    if is_true_to_its_maneuver(game, vehicle, choice) { is_clear(game, choice.square) }
  } by {
    square_is_clear(game, vehicle, choice)
  }

  prove every a: Choice {
    every b: Choice {
      if is_true_to_its_maneuver(game, vehicle, a)
          and is_true_to_its_maneuver(game, vehicle, b)
          and a.square == b.square {
        are_one_maneuver(a, b)
      }
    }
  } by {
    square_is_not_shared(game, vehicle, a, b)
  }
}

pub fn maneuver_at(choices: [Choice], square: Square) -> Choice? {
  choices.first_where(choice => choice.square == square)
}

// A maneuver is chosen by the square where its leading end stops, which no other one shares.
fn maneuver_choices(game: Game, vehicle: Vehicle) -> List<Choice> {
  parked = game.position.layout.pose_of(vehicle) else return []
  maneuvers = game.position.maneuvers_of(vehicle)
  var choices = List<Choice>()
  for at, maneuver in maneuvers {
    invariant choices.size == at and every i, choice in choices {
      choice.move == :drive(vehicle, maneuvers[i])
        and is_true_to_its_maneuver(game, vehicle, choice)
    }

    choices.push(choice_of(game, vehicle, parked, maneuver))
  }

  choices
}

fn choice_of(game: Game, vehicle: Vehicle, parked: Pose, maneuver: Maneuver) -> Choice {
  claim result.move == :drive(vehicle, maneuver)
  claim if game.position.layout.places[vehicle] == :parked(parked)
      and game.position.allows(vehicle, maneuver) {
    is_true_to_its_maneuver(game, vehicle, result)
  }

  route = maneuver.route(parked)

  // Its back is still on the deck, so its first square on the ramp is at the ramp's foot.
  prove if game.position.layout.places[vehicle] == :parked(parked)
      and game.position.allows(vehicle, maneuver) {
    is_aboard(end_of(route).back())
  } by {
    prove game.position.layout.places[vehicle].covers(route[0].back())
    stays_aboard(game.position.layout.road_out(vehicle), route)
  }

  Choice {
    move: :drive(vehicle, maneuver),
    drive: Drive { vehicle, route, in_reverse: maneuver.in_reverse },
    square: ramp_foot(end_of(route)),
    is_detour: game.position.distances.is_detour(route),
  }
}

// A turn can carry a vehicle's front well up the ramp, so an exit is marked at the ramp's foot.
fn ramp_foot(end: Pose) -> Square {
  claim if is_aboard(end.back()) { is_marked_by(end, result) }

  end.squares().first_where(square => not is_aboard(square)) else end.front
}

fn parking_choices(game: Game, vehicle: Vehicle) -> List<Choice> {
  game.position.ways_to_park(vehicle).map(route => Choice {
    move: :park(vehicle, end_of(route)),
    drive: Drive { vehicle, route },
    square: end_of(route).aligned().squares()[(end_of(route).length - 1) / 2],
  })
}

// The place that's best centered on the square. It lies the other way if it has to.
pub fn parking_at(choices: [Choice], square: Square, is_lengthwise: Bool) -> Choice? {
  claim (result is none) == not any choice in choices { choice.end().covers(square) }
  claim if result is some(choice) { choices.has(choice) and choice.end().covers(square) }

  choices
    .filter(choice => choice.end().covers(square))
    .min_by(
      choice => (
        choice.end().heading.is_lengthwise() != is_lengthwise,
        (choice.square.x - square.x).abs() + (choice.square.y - square.y).abs(),
      )
    )
}
