// In the race, a vehicle moves by maneuvers. Each is forward or in reverse, with at most one turn.
import json { Json }
import ./deck { is_aboard }
import ./geometry { Heading, Pose, Square, Steer }
import ./road { Road, Route, end_of, steered_route }

// A number of squares. No straight run on the deck is longer.
pub type Run = Int where 0 <= it <= 7

// The vehicle runs straight for `before` squares, takes one step that may be a turn, and then runs
// straight for `after` more.
pub data Maneuver is Json {
  in_reverse: Bool = false,
  before: Run = 0,
  steer: Steer,
  after: Run = 0,
}

// Shorter runs after the turn come first.
pub fn all_maneuvers() -> List<Maneuver> {
  claim every maneuver: Maneuver { result.has(maneuver) }

  runs: List<Run> = [0, 1, 2, 3, 4, 5, 6, 7]
  steers: List<Steer> = [:straight, :left, :right]
  runs.flat_map(after => runs.flat_map(before => steers.flat_map(steer => [
    Maneuver { in_reverse: false, before, steer, after },
    Maneuver { in_reverse: true, before, steer, after },
  ])))
}

pub fn Maneuver.route(self, parked: Pose) -> Route {
  claim result[0] == if @in_reverse { parked.flipped() } else { parked }
  claim result.size == @before + @after + 2
  claim every i, pose in result { @is_at(result[0], i, pose) }
  claim turns_at_most_once(result)

  steers = List.filled_by(@before + 1 + @after, i => if i == @before { @steer } else { :straight })
  route = steered_route(if @in_reverse { parked.flipped() } else { parked }, steers)
  prove every i in 0..route.size { @is_at(route[0], i, route[i]) }
  route
}

pub spec fn turns_at_most_once(route: Route) -> Bool {
  every later in 1..route.size {
    every earlier in 1..later {
      route[earlier].heading == route[earlier - 1].heading
        or route[later].heading == route[later - 1].heading
    }
  }
}

// Where a vehicle is after some of the maneuver's steps: on the line that it set off along, or on
// the one that it has turned into.
pub spec fn Maneuver.is_at(self, start: Pose, steps: Int, pose: Pose) -> Bool {
  pose.length == start.length
    and if steps <= @before or @steer == :straight {
      pose.heading == start.heading and is_ahead(start.front, start.heading, steps, pose.front)
    } else {
      pose.heading == start.heading.steered(@steer)
        and is_ahead(
          start.front.moved(start.heading, @before),
          pose.heading,
          start.length - 2 + steps - @before,
          pose.front,
        )
    }
}

spec fn is_ahead(from: Square, heading: Heading, distance: Int, square: Square) -> Bool {
  match heading {
    :east => square.x == from.x + distance and square.y == from.y
    :south => square.x == from.x and square.y == from.y + distance
    :west => square.x == from.x - distance and square.y == from.y
    :north => square.x == from.x and square.y == from.y - distance
  }
}

// Both spell the same drive, in the same gear.
pub spec fn Maneuver.is_same_as(self, other: Maneuver) -> Bool {
  @in_reverse == other.in_reverse
    and @steer == other.steer
    and if @steer == :straight {
      @before + @after == other.before + other.after
    } else {
      @before == other.before and @after == other.after
    }
}

pub proof fn same_maneuver_same_route(a: Maneuver, b: Maneuver, parked: Pose) {
  require a.is_same_as(b)
  claim if a.route(parked) returns first {
    if b.route(parked) returns second { first == second }
  }
}

// A maneuver is over as soon as the vehicle's front is on the ramp.
pub fn is_legal_maneuver(road: Road, route: Route) -> Bool {
  route[..route.size - 1].all(pose => is_aboard(pose.front)) and road.allows(route)
}

pub fn goes_ashore(route: Route) -> Bool { not is_aboard(end_of(route).front) }

// The one way of spelling a maneuver that's listed.
pub spec fn Maneuver.respelled(self) -> Maneuver {
  if @steer != :straight or @before + @after > 7 { return self }
  Maneuver { in_reverse: @in_reverse, before: @before + @after, steer: :straight }
}

// The deck is too short for a straight run that can't be spelled without `after`.
pub proof fn straight_run_is_short(road: Road, maneuver: Maneuver, parked: Pose) {
  claim if maneuver.route(parked) returns route {
    if maneuver.steer == :straight and is_legal_maneuver(road, route) {
      maneuver.before + maneuver.after <= 7
    }
  }

  prove if maneuver.route(parked) returns route {
    if is_legal_maneuver(road, route) {
      is_aboard(route[0].front) and is_aboard(route[route.size - 2].front)
    }
  }
}

// The maneuvers that the road has room for. A straight run can be spelled in several ways, and is
// listed once.
pub fn maneuvers_on(road: Road, parked: Pose) -> List<Maneuver> {
  claim every maneuver: Maneuver {
    result.has(maneuver)
      == ((maneuver.steer != :straight or maneuver.after == 0)
        and is_legal_maneuver(road, maneuver.route(parked)))
  }

  all_maneuvers().filter(maneuver => {
    is_repeat = maneuver.steer == :straight and maneuver.after > 0
    not is_repeat and is_legal_maneuver(road, maneuver.route(parked))
  })
}
