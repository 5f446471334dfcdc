// How a try differs from the real game.
import fields
import ../rules/fleet { Player, Vehicle, all_vehicles, owner_of, vehicle_count }
import ../rules/game { Game }
import ../rules/geometry { Pose, Square, stands_either_way }
import ../rules/history { History }

// Where a move left its vehicle, whichever way it faced. With no place, it went ashore.
pub data Stop { vehicle: Vehicle, place: Pose? }

pub fn stop_of(history: History, index: Size) -> Stop? {
  vehicle = try history.moves.get(index)?.vehicle()
  pose = history.moments[index + 1].position.layout.pose_of(vehicle)
  Stop { vehicle, place: pose?.aligned() }
}

// Both games have this move, by the same vehicle, and it leaves that on the same squares.
spec fn is_same_move(real: History, tried: History, index: Size) -> Bool {
  real.moves.get(index) is some(move)
    and tried.moves.get(index)?.vehicle() == move.vehicle()
    and every square: Square {
      real.moments[index + 1].position.layout.places[move.vehicle()].covers(square)
        == tried.moments[index + 1].position.layout.places[move.vehicle()].covers(square)
    }
}

// The position of the try's first move that differs in its vehicle, or in where that stops.
pub fn first_difference(real: History, tried: History) -> Size? {
  claim every index in 0..(result else tried.moves.size) { is_same_move(real, tried, index) }
  claim if result is some(index) {
    index < tried.moves.size and not is_same_move(real, tried, index)
  }

  prove every a: Pose {
    every b: Pose {
      if a.stands_as(b) { a.aligned() == b.aligned() }
    }
  } by {
    stands_either_way(a, b)
  }

  for index in 0..tried.moves.size {
    if stop_of(real, index) != stop_of(tried, index) { return index }
  }

  none
}

pub data Earnings { vehicle: Vehicle, real: Int, tried: Int, change: Int }
pub Earnings is fields.Fields

// Has a row for each vehicle, in order.
pub fn earnings_in(real: Game, tried: Game) -> List<Earnings> {
  claim result.size == vehicle_count
  claim every vehicle: Vehicle {
    result[vehicle].vehicle == vehicle
      and result[vehicle].real == real.earnings[vehicle]
      and result[vehicle].tried == tried.earnings[vehicle]
      and result[vehicle].real + result[vehicle].change == result[vehicle].tried
  }

  all_vehicles.map(vehicle => Earnings {
    vehicle,
    real: real.earnings[vehicle],
    tried: tried.earnings[vehicle],
    change: tried.earnings[vehicle] - real.earnings[vehicle],
  })
}

// What the player's vehicles earned, less what their rival's did.
spec fn lead_of(game: Game, player: Player) -> Int {
  all_vehicles.sum(it => if owner_of(it) == player {
    game.earnings[it]
  } else {
    -game.earnings[it]
  })
}

// Whose lead is greater in the try, and by how much. A smaller defeat counts too.
pub fn gain(real: Game, tried: Game) -> (Player, Int)? {
  claim (result is none) == (lead_of(tried, :red) == lead_of(real, :red))
  claim if result is some((player, amount)) {
    amount > 0 and lead_of(tried, player) == lead_of(real, player) + amount
  }

  for_red = (tried.score(:red) - tried.score(:blue)) - (real.score(:red) - real.score(:blue))
  if for_red == 0 { return none }
  if for_red > 0 { (:red, for_red) } else { (:blue, -for_red) }
}
