// Adds up the delays that each parking had a part in.
import fields
import ../rules/fleet { Player, Vehicle, owner_of }
import ../rules/history { History }
import ../words { place_name }
import ./delays { Delay, is_parking_to_blame }

// `move` counts from 1. A delay with several blockers counts for each of them.
pub data Tally { move: Int, vehicle: Vehicle, place: Text, rival_delays: Int, own_delays: Int }
pub Tally is fields.Fields

// How often this vehicle's parking held up one of the player's vehicles.
spec fn times_held(history: History, delays: [Delay], vehicle: Vehicle, player: Player) -> Int {
  delays.count(delay => {
    is_parking_to_blame(history, delay, vehicle) and owner_of(delay.escape.vehicle) == player
  })
}

pub fn tally_parkings(history: History, delays: [Delay]) -> List<Tally> {
  claim every tally in result {
    tally.rival_delays
        == times_held(history, delays, tally.vehicle, owner_of(tally.vehicle).rival())
      and tally.own_delays == times_held(history, delays, tally.vehicle, owner_of(tally.vehicle))
  }

  var tallies = List<Tally>()
  for index, move in history.moves {
    :park(vehicle, pose) = move else break
    caused = delays.filter(delay => delay.escape.blockers.has(vehicle))
    own_delays = caused.count(delay => owner_of(delay.escape.vehicle) == owner_of(vehicle))
    tallies.push(Tally {
      move: index + 1,
      vehicle,
      place: place_name(pose),
      rival_delays: caused.size - own_delays,
      own_delays,
    })
  }

  tallies
}
