// How far each place is from the exit, which decides whether a maneuver is a detour.
import ./deck { Deck, deck_squares, is_aboard }
import ./geometry { Heading, Length, Pose, Steer }
import ./road { Road, Route, end_of }

// The fewest squares that a vehicle would have to drive to reach the ramp, if it had the deck to
// itself.
pub type Distances { to_ramp: Frozen<Map<Pose, Int>> }

// This is further than any real drive.
const unreachable = 999

pub fn Distances.new(deck: Deck) -> Distances {
  road = Road { deck, ramp: deck.exit_ramp() }
  var to_ramp = Map.of(all_places(deck), pose => (pose, unreachable))
  steps = to_ramp.keys().flat_map(pose => steps_from(road, pose))

  loop {
    var has_changed = false
    for (from, to, squares) in steps {
      through = squares + if is_aboard(to.front) { to_ramp[to] } else { 0 }
      if through < to_ramp[from] {
        to_ramp[from] = through
        has_changed = true
      }
    }

    if not has_changed { return Distances { to_ramp: Frozen.of(to_ramp) } }
  }
}

pub fn Distances.from(self, pose: Pose) -> Int {
  if is_aboard(pose.front) { @to_ramp.value[pose] } else { 0 }
}

// A detour is a maneuver that doesn't leave the vehicle any nearer to the ramp.
pub fn Distances.is_detour(self, route: Route) -> Bool { @from(end_of(route)) >= @from(route[0]) }

// Every way in which a vehicle of any length can stand on the deck.
pub fn all_places(deck: Deck) -> List<Pose> {
  lengths: List<Length> = [2, 3, 4]
  var places = List<Pose>()
  for length in lengths {
    for front in deck_squares() {
      for heading in Heading.all {
        pose = Pose { front, heading, length }
        if pose.squares().all(square => deck.is_floor(square)) { places.push(pose) }
      }
    }
  }

  places
}

// Each step comes with the squares that it takes. Changing direction takes none.
fn steps_from(road: Road, pose: Pose) -> List<(Pose, Pose, Int)> {
  var steps: List<(Pose, Pose, Int)> = [(pose, pose.flipped(), 0)]
  for steer in Steer.all {
    next = pose.stepped(steer)
    if road.allows_step(pose, next) { steps.push((pose, next, squares_driven(pose, next))) }
  }

  steps
}

// A step that goes ashore is only counted as far as the foot of the ramp.
fn squares_driven(from: Pose, to: Pose) -> Int {
  on_deck = to.squares().count(square => is_aboard(square) and not from.covers(square))
  if is_aboard(to.front) { on_deck } else { on_deck + 1 }
}
