// Finds everywhere that a vehicle can park. It drives in over the stern, nose first, and may turn
// as often as it likes.
import ./deck { is_aboard, stern_ramp }
import ./geometry { Length, Pose, Square, Steer }
import ./road { Road, Route, end_of, keeps_clear_of }

// A vehicle that's waiting at the foot of the stern ramp.
pub fn at_stern(lane: Int, length: Length) -> Pose {
  Pose { front: Square { x: -1, y: lane }, heading: :east, length }
}

spec fn is_at_stern(pose: Pose, length: Length) -> Bool {
  pose.front.x == -1
    and stern_ramp.has(pose.front)
    and pose.heading == :east
    and pose.length == length
}

spec fn is_way_in(road: Road, length: Length, route: Route) -> Bool {
  is_at_stern(route[0], length)
    and every i in 1..route.size { can_drive(road, route[i - 1], route[i]) }
}

// A legal way from the quay to a place that's wholly on the deck.
pub spec fn is_way_to_park(road: Road, length: Length, route: Route) -> Bool {
  is_way_in(road, length, route) and is_aboard(end_of(route).back())
}

// Nobody turns on the ramp, or drives back down it.
fn can_drive(road: Road, from: Pose, to: Pose) -> Bool {
  is_aboard(to.front) and road.allows_step(from, to)
}

// Has a route to each place where the vehicle can park, and those with the fewest turns come first.
pub fn ways_to_park(road: Road, length: Length) -> List<Route> {
  claim every route in result { is_way_to_park(road, length, route) }
  claim every route: Route {
    if is_way_to_park(road, length, route) {
      any found in result { end_of(found) == end_of(route) }
    }
  }

  ways = ways_in(road, length)
  prove every route: Route {
    if is_way_in(road, length, route) { ways.has(end_of(route)) }
  } by {
    finds_every_way(road, length, ways, route)
  }

  ways.values().filter(route => is_aboard(end_of(route).back()))
}

// Whether the search has been everywhere that's one step on from this pose.
spec fn is_explored(road: Road, ways: Map<Pose, Route>, pose: Pose) -> Bool {
  every steer: Steer {
    if can_drive(road, pose, pose.stepped(steer)) { ways.has(pose.stepped(steer)) }
  }
}

spec fn is_seen_to(road: Road, ways: Map<Pose, Route>, pending: [Pose], pose: Pose) -> Bool {
  pending.has(pose) or is_explored(road, ways, pose)
}

spec fn are_sound(road: Road, length: Length, ways: Map<Pose, Route>) -> Bool {
  every pose, route in ways { end_of(route) == pose and is_way_in(road, length, route) }
}

spec fn has_every_lane(ways: Map<Pose, Route>, length: Length) -> Bool {
  every lane in stern_ramp.first_lane..=stern_ramp.last_lane { ways.has(at_stern(lane, length)) }
}

fn ways_in(road: Road, length: Length) -> Map<Pose, Route> {
  claim has_every_lane(result, length)
  claim are_sound(road, length, result)
  claim every pose, _ in result { is_explored(road, result, pose) }

  var ways = Map<Pose, Route>()
  for lane in stern_ramp.first_lane..=stern_ramp.last_lane {
    invariant every earlier in stern_ramp.first_lane..lane { ways.has(at_stern(earlier, length)) }

    ways[at_stern(lane, length)] = [at_stern(lane, length)]
  }

  var pending = ways.keys()
  while not pending.is_empty() {
    invariant has_every_lane(ways, length)
    invariant are_sound(road, length, ways)
    invariant every pose, _ in ways { is_seen_to(road, ways, pending, pose) }

    pose = pending.remove(0)
    try_step(road, length, pose, :straight, edit ways, edit pending)
    try_step(road, length, pose, :left, edit ways, edit pending)
    try_step(road, length, pose, :right, edit ways, edit pending)

    // The prover finds its way much sooner when it's told this.
    prove is_explored(road, ways, pose)
  }

  ways
}

fn try_step(
  road: Road,
  length: Length,
  from: Pose,
  steer: Steer,
  edit ways: Map<Pose, Route>,
  edit pending: List<Pose>,
) {
  proved require are_sound(road, length, ways)
  proved require every pose, _ in ways { pose == from or is_seen_to(road, ways, pending, pose) }
  claim are_sound(road, length, ways)
  claim if can_drive(road, from, from.stepped(steer)) { ways.has(from.stepped(steer)) }
  claim every pose, _ in old ways { ways.has(pose) }
  claim every pose, _ in ways { pose == from or is_seen_to(road, ways, pending, pose) }

  next = from.stepped(steer)
  if ways.has(next) or not can_drive(road, from, next) { return }
  ways[next] = ways[from] + [next]

  // Straight runs jump the queue, so that no route has a needless turn.
  if steer == :straight { pending.insert(0, next) } else { pending.push(next) }
}

proof fn finds_every_way(road: Road, length: Length, ways: Map<Pose, Route>, route: Route) {
  require has_every_lane(ways, length) and is_way_in(road, length, route)
  require every pose, _ in ways { is_explored(road, ways, pose) }
  claim ways.has(end_of(route))

  prove every i in 0..route.size { ways.has(route[i]) }
}

// Only where the other vehicles stand matters, and not the order that they're listed in.
pub proof fn same_ways_to_park(a: Road, b: Road, length: Length) {
  require a.deck == b.deck and a.ramp == b.ramp
  require every pose: Pose { a.others.has(pose) == b.others.has(pose) }
  claim every route: Route {
    is_way_to_park(a, length, route) == is_way_to_park(b, length, route)
  }

  prove every square: Square { a.is_free(square) == b.is_free(square) }
}

// One more vehicle on the deck closes the ways that cross it, and no others.
pub proof fn fewer_ways_to_park(before: Road, after: Road, added: Pose, length: Length) {
  require before.deck == after.deck and before.ramp == after.ramp
  require every pose: Pose {
    after.others.has(pose) == (before.others.has(pose) or pose == added)
  }

  claim every route: Route {
    is_way_to_park(after, length, route)
      == (is_way_to_park(before, length, route) and keeps_clear_of(route, added))
  }

  prove every square: Square {
    after.is_free(square) == (before.is_free(square) and not added.covers(square))
  }
}

// The first vehicle aboard can drive straight in, along a lane that has no fixture near the stern.
pub proof fn fits_on_empty_deck(road: Road, length: Length) {
  require road.others.is_empty() and road.ramp == stern_ramp
  claim any route: Route { is_way_to_park(road, length, route) }

  start = at_stern(1, length)
  prove is_way_to_park(road, length, [
    start,
    Pose { ..start, front: Square { x: 0, y: 1 } },
    Pose { ..start, front: Square { x: 1, y: 1 } },
    Pose { ..start, front: Square { x: 2, y: 1 } },
    Pose { ..start, front: Square { x: 3, y: 1 } },
  ])
}
