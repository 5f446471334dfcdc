// How far each place is from the exit, which decides whether a maneuver is a detour.
import ./deck { Deck, deck_squares, is_aboard }
import ./geometry { Heading, Length, Pose, Steer }
import ./road { Road, Route, end_of }

// The fewest squares that a vehicle would have to drive to reach the ramp, if it had the deck to
// itself.
pub type Distances { to_ramp: Frozen<Map<Pose, Int>> }
  claim every _, distance in @to_ramp.value { 0 <= distance <= unreachable }
  // It doesn't matter which end leads.
  claim every pose, distance in @to_ramp.value { @to_ramp.value.get(pose.flipped()) == distance }

// This is further than any real drive.
pub const unreachable = 999

pub fn Distances.new(deck: Deck) -> Distances {
  road = Road { deck, ramp: deck.exit_ramp() }
  var to_ramp = Map.of(all_places(deck), pose => (pose, unreachable))
  steps = to_ramp.keys().flat_map(pose => steps_from(road, pose))

  loop {
    invariant is_under_way(to_ramp, steps)

    var has_changed = false
    for at, (from, to, squares) in steps {
      invariant is_under_way(to_ramp, steps)
      invariant has_changed or every step in steps[..at] { is_settled(to_ramp, step) }

      through = squares + if is_aboard(to.front) { to_ramp[to] } else { 0 }
      if through < to_ramp[from] {
        to_ramp[from] = through
        has_changed = true
      }
    }

    if not has_changed {
      prove every pose, _ in to_ramp { is_settled(to_ramp, (pose, pose.flipped(), 0)) }
      prove every pose, distance in to_ramp {
        to_ramp.get(pose.flipped()) is some(other) and distance <= other
      }

      return Distances { to_ramp: Frozen.of(to_ramp) }
    }
  }
}

spec fn is_under_way(to_ramp: Map<Pose, Int>, steps: [(Pose, Pose, Int)]) -> Bool {
  every pose, distance in to_ramp {
    0 <= distance <= unreachable and is_aboard(pose.back()) and steps.has((pose, pose.flipped(), 0))
  }
}

// Taking this step is no shorter than what's known already.
spec fn is_settled(to_ramp: Map<Pose, Int>, step: (Pose, Pose, Int)) -> Bool {
  (from, to, squares) = step
  if is_aboard(to.front) {
    to_ramp.get(from) is some(known) and to_ramp.get(to) is some(rest) and known <= squares + rest
  }
}

pub fn Distances.from(self, pose: Pose) -> Int {
  if is_aboard(pose.front) { @to_ramp.value[pose] } else { 0 }
}

// A detour is a maneuver that doesn't leave the vehicle any nearer to the ramp.
pub fn Distances.is_detour(self, route: Route) -> Bool {
  claim if is_aboard(route[0].front) and is_aboard(end_of(route).front) {
    result == (@left_for(end_of(route)) >= @left_for(route[0]))
  }

  @from(end_of(route)) >= @from(route[0])
}

// The distance of a vehicle that's parked there.
pub spec fn Distances.left_for(self, pose: Pose) -> Int {
  claim 0 <= result <= unreachable

  @to_ramp.value.get(pose) else 0
}

// Every way in which a vehicle of any length can stand on the deck.
pub fn all_places(deck: Deck) -> List<Pose> {
  claim every pose in result { is_aboard(pose.front) and is_aboard(pose.back()) }

  lengths: List<Length> = [2, 3, 4]
  var places = List<Pose>()
  for length in lengths {
    for front in deck_squares() {
      for heading in Heading.all {
        pose = Pose { front, heading, length }
        if pose.squares().all(square => deck.is_floor(square)) { places.push(pose) }
      }
    }
  }

  places
}

// Each step comes with the squares that it takes. Changing direction takes none.
fn steps_from(road: Road, pose: Pose) -> List<(Pose, Pose, Int)> {
  claim result.has((pose, pose.flipped(), 0))
  claim every step in result { step.2 >= 0 }

  var steps: List<(Pose, Pose, Int)> = [(pose, pose.flipped(), 0)]
  for steer in Steer.all {
    next = pose.stepped(steer)
    if road.allows_step(pose, next) { steps.push((pose, next, squares_driven(pose, next))) }
  }

  steps
}

// A step that goes ashore is only counted as far as the foot of the ramp.
fn squares_driven(from: Pose, to: Pose) -> Int {
  on_deck = to.squares().count(square => is_aboard(square) and not from.covers(square))
  if is_aboard(to.front) { on_deck } else { on_deck + 1 }
}
