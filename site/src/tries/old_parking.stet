// Finds the parking of the real game that a player can make again in a try.
import ../rules/fleet { Vehicle }
import ../rules/game { Game, Move, is_shut_out_between, shut_out_between }
import ../rules/geometry { Pose, stands_either_way }
import ../rules/history { History, shut_out_is_final }

// The real game's move at `index` parked this vehicle on these squares. The player to load can do
// the same now. It would shut out no vehicle that it didn't then, and leave none unpaid that it
// paid.
spec fn is_open(real: History, index: Size, game: Game, vehicle: Vehicle, pose: Pose) -> Bool {
  real.moves[index] is :park(parked, place)
    and parked == vehicle
    and pose.stands_as(place)
    and game.after(:park(vehicle, pose)) is some(next)
    and every other: Vehicle {
      if is_shut_out_between(game, next, other) {
        is_shut_out_between(real.moments[index], real.moments[index + 1], other)
          and (next.earnings[other] > 0 or real.moments[index + 1].earnings[other] == 0)
      }
    }
}

spec fn is_closed(real: History, index: Size, game: Game) -> Bool {
  every vehicle: Vehicle {
    every pose: Pose { not is_open(real, index, game, vehicle, pose) }
  }
}

// The earliest parking that's open to whoever has the turn.
pub fn old_parking(real: History, game: Game) -> Move? {
  claim if result is none {
    every index in 0..real.moves.size { is_closed(real, index, game) }
  }

  claim if result is some(move) {
    move is :park(vehicle, pose) and any index in 0..real.moves.size {
      is_open(real, index, game, vehicle, pose)
        and every earlier in 0..index { is_closed(real, earlier, game) }
    }
  }

  // Nothing that it shuts out earns less than it did by the end of the real game.
  claim if result is some(move) and game.after(move) is some(next) {
    every vehicle: Vehicle {
      if is_shut_out_between(game, next, vehicle) {
        next.earnings[vehicle] >= real.latest().earnings[vehicle]
      }
    }
  }

  proof shut_out_is_final(real, real.moves.size)
  for index in 0..real.moves.size {
    if repeated(real, index, game) is some(move) { return move }
  }

  none
}

fn repeated(real: History, index: Size, game: Game) -> Move? {
  require index < real.moves.size
  claim if result is none { is_closed(real, index, game) }
  claim if result is some(move) {
    move is :park(vehicle, pose) and is_open(real, index, game, vehicle, pose)
  }

  :park(vehicle, place) = real.moves[index] else return none
  then = real.moments[index + 1]
  lost_then = shut_out_between(real.moments[index], then)

  prove every pose: Pose {
    if pose.stands_as(place) { pose == place or pose == place.flipped() }
  } by {
    stands_either_way(pose, place)
  }

  // The way in may now be from the other end.
  for pose in [place, place.flipped()] {
    next = game.after(:park(vehicle, pose)) else continue
    is_no_worse = shut_out_between(game, next).all(lost => {
      lost_then.has(lost) and (next.earnings[lost] > 0 or then.earnings[lost] == 0)
    })

    if is_no_worse { return :park(vehicle, pose) }
  }

  none
}
