// What makes a path legal. Loading and the race both go by this.
import ./deck { Deck, Ramp }
import ./geometry { Pose, Square, Steer }

// All that one driver has to steer round: the deck, the ramp that's down, and the other vehicles.
pub data Road { deck: Deck, ramp: Ramp, others: List<Pose> = [] }

// Each pose that a vehicle passes through, starting with the one that it sets off from.
pub type Route = List<Pose> where it.size >= 1

pub fn Road.is_free(self, square: Square) -> Bool {
  (@deck.is_floor(square) or @ramp.has(square)) and not @others.any(other => other.covers(square))
}

pub fn Road.has_room_for(self, pose: Pose) -> Bool {
  claim result == every square: Square {
    if pose.covers(square) { @is_free(square) }
  }

  pose.squares().all(square => @is_free(square))
}

pub fn Road.allows_step(self, from: Pose, to: Pose) -> Bool {
  is_one_step =
    to == from.stepped(:straight) or to == from.stepped(:left) or to == from.stepped(:right)
  if not is_one_step { return false }
  if from.cut_corner(to) is some(corner) and not @is_free(corner) { return false }
  @has_room_for(to)
}

pub fn Road.allows(self, route: Route) -> Bool {
  claim result == every i in 1..route.size { @allows_step(route[i - 1], route[i]) }

  for i in 1..route.size {
    if not @allows_step(route[i - 1], route[i]) { return false }
  }

  true
}

pub fn end_of(route: Route) -> Pose { route[route.size - 1] }

// Whether a vehicle on this route drives onto the square, or cuts across it in a turn.
pub spec fn passes_over(route: Route, square: Square) -> Bool {
  any i in 1..route.size {
    route[i].covers(square) or route[i - 1].cut_corner(route[i]) == square
  }
}

pub spec fn keeps_clear_of(route: Route, pose: Pose) -> Bool {
  every square: Square { not (pose.covers(square) and passes_over(route, square)) }
}

// The squares that it passes over, some of them more than once.
pub fn squares_of(route: Route) -> List<Square> {
  claim every square: Square { result.has(square) == passes_over(route, square) }

  var squares = List<Square>()
  for i in 1..route.size {
    invariant every square: Square {
      squares.has(square) == any earlier in 1..i {
        route[earlier].covers(square) or route[earlier - 1].cut_corner(route[earlier]) == square
      }
    }

    squares.extend(route[i].squares())
    if route[i - 1].cut_corner(route[i]) is some(corner) { squares.push(corner) }
  }

  squares
}

// The route that a vehicle takes if it's steered in this way at each step.
pub fn steered_route(start: Pose, steers: [Steer]) -> Route {
  claim result[0] == start and result.size == steers.size + 1
  claim every i, steer in steers { result[i + 1] == result[i].stepped(steer) }

  var route: Route = [start]
  for steer in steers { route.push(end_of(route).stepped(steer)) }
  route
}

// On a legal route, a vehicle never touches another one, a fixture or the water.
pub proof fn never_crashes(road: Road, route: Route, square: Square) {
  require road.allows(route) and passes_over(route, square)
  claim every other in road.others { not other.covers(square) }
  claim road.deck.is_floor(square) or road.ramp.has(square)
}
