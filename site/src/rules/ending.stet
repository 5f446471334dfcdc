// Why a game can't go on for ever.
import ./distances { Distances, unreachable }
import ./layout { Place }
import ./position { Position }

// Each move brings a vehicle aboard, nearer to the ramp or ashore, or else it spends a detour,
// which is worth more than any distance.
pub spec fn work_left(position: Position) -> Int {
  position.layout.places.sum(place => work_for(position.distances, place))
    + (unreachable + 1) * (position.detours[0] + position.detours[1])
}

spec fn work_for(distances: Distances, place: Place) -> Int {
  match place {
    :waiting => unreachable + 2
    :parked(pose) => distances.left_for(pose) + 1
    :shut_out | :ashore => 0
  }
}
