// In the race, a vehicle moves by maneuvers. Each is forward or in reverse, with at most one turn.
import json { Json }
import ./deck { is_aboard }
import ./geometry { Pose, Steer }
import ./road { Road, Route, end_of, steered_route }

// A number of squares. No straight run on the deck is longer.
pub type Run = Int where 0 <= it <= 7

// The vehicle runs straight for `before` squares, takes one step that may be a turn, and then runs
// straight for `after` more.
pub data Maneuver is Json {
  in_reverse: Bool = false,
  before: Run = 0,
  steer: Steer,
  after: Run = 0,
}

// Shorter runs after the turn come first.
pub fn all_maneuvers() -> List<Maneuver> {
  claim every maneuver: Maneuver { result.has(maneuver) }

  runs: List<Run> = [0, 1, 2, 3, 4, 5, 6, 7]
  steers: List<Steer> = [:straight, :left, :right]
  runs.flat_map(after => runs.flat_map(before => steers.flat_map(steer => [
    Maneuver { in_reverse: false, before, steer, after },
    Maneuver { in_reverse: true, before, steer, after },
  ])))
}

pub fn Maneuver.route(self, parked: Pose) -> Route {
  claim result[0] == if @in_reverse { parked.flipped() } else { parked }
  claim result.size >= 2

  steers = List.filled_by(@before + 1 + @after, i => if i == @before { @steer } else { :straight })
  steered_route(if @in_reverse { parked.flipped() } else { parked }, steers)
}

// A maneuver is over as soon as the vehicle's front is on the ramp.
pub fn is_legal_maneuver(road: Road, route: Route) -> Bool {
  route[..route.size - 1].all(pose => is_aboard(pose.front)) and road.allows(route)
}

pub fn goes_ashore(route: Route) -> Bool { not is_aboard(end_of(route).front) }

// The maneuvers that the road has room for. A straight run can be spelled in several ways, and is
// listed once.
pub fn maneuvers_on(road: Road, parked: Pose) -> List<Maneuver> {
  all_maneuvers().filter(maneuver => {
    is_repeat = maneuver.steer == :straight and maneuver.after > 0
    not is_repeat and is_legal_maneuver(road, maneuver.route(parked))
  })
}
