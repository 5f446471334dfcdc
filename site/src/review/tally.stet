// Adds up the delays that count against each parking.
import fields
import ../rules/fleet { Vehicle, owner_of }
import ../rules/history { History }
import ../words { place_name }
import ./delays { Delay, holdups_by, is_parking_to_blame }

// `move` counts from 1. A delay with several blockers counts for each of them.
pub data Tally { move: Int, vehicle: Vehicle, place: Text, rival_delays: Int, own_delays: Int }
pub Tally is fields.Fields

spec fn is_counted_right(history: History, delays: [Delay], tally: Tally) -> Bool {
  blamed = delays.filter(delay => is_parking_to_blame(history, delay, tally.vehicle))
  owner = owner_of(tally.vehicle)
  tally.rival_delays == blamed.count(delay => owner_of(delay.escape.vehicle) != owner)
    and tally.own_delays == blamed.count(delay => owner_of(delay.escape.vehicle) == owner)
}

pub fn tally_parkings(history: History, delays: [Delay]) -> List<Tally> {
  claim every tally in result { is_counted_right(history, delays, tally) }

  // Each move has its row, up to the first maneuver.
  claim history.moves.get(result.size) is not some(:park(_, _))
  claim every i, tally in result {
    tally.move == i + 1 and history.moves[i] is :park(parked, _) and parked == tally.vehicle
  }

  var tallies = List<Tally>()
  for index, move in history.moves {
    invariant every tally in tallies { is_counted_right(history, delays, tally) }

    :park(vehicle, pose) = move else break
    caused = holdups_by(history, delays, vehicle).before_moving
    tallies.push(Tally {
      move: index + 1,
      vehicle,
      place: place_name(pose),
      rival_delays: caused.count(delay => owner_of(delay.escape.vehicle) != owner_of(vehicle)),
      own_delays: caused.count(delay => owner_of(delay.escape.vehicle) == owner_of(vehicle)),
    })
  }

  tallies
}

// The parking that held the rival up most often, and the earliest of them in a tie. There's none if
// no parking held the rival up.
pub fn most_awkward(history: History, delays: [Delay]) -> Tally? {
  spec tallies = tally_parkings(history, delays)
  claim (result is none) == every tally in tallies { tally.rival_delays == 0 }
  claim if result is some(worst) {
    tallies.has(worst) and every other in tallies {
      other.rival_delays < worst.rival_delays
        or (other.rival_delays == worst.rival_delays and other.move >= worst.move)
    }
  }

  // Nobody is named unless their parking really is to blame for one of the rival's delays.
  claim if result is some(worst) {
    any delay in delays {
      is_parking_to_blame(history, delay, worst.vehicle)
        and owner_of(delay.escape.vehicle) != owner_of(worst.vehicle)
    }
  }

  worst = try tally_parkings(history, delays).max_by(tally => tally.rival_delays)
  if worst.rival_delays > 0 { worst } else { none }
}
