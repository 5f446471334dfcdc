// Finds the delays in a race, and traces each one back to the moves that caused it.
import ../engine/chart { Chart }
import ../engine/forecast { quickest_escape }
import ../rules/escape { Escape }
import ../rules/fleet { Vehicle }
import ../rules/geometry { Square }
import ../rules/history { History }
import ../rules/road { passes_over }
import ./turns { Turn, race_turns }

// A turn on which a vehicle stayed where it was, with someone in each of its quickest ways ashore.
pub data Delay { turn: Turn, escape: Escape }

// No other delay in the game has the same vehicle and turn.
pub fn Delay.id(self) -> (Vehicle, Size) { (@escape.vehicle, @turn.number) }

// The delay names a blocker, and each one that it names was on its route at that point of the game.
spec fn really_happened(history: History, delay: Delay) -> Bool {
  delay.turn.moment < history.moments.size
    and delay.escape.layout == history.moments[delay.turn.moment].position.layout
    and not delay.escape.blockers.is_empty()
    and every blocker in delay.escape.blockers {
      blocker != delay.escape.vehicle and any square: Square {
        history.moments[delay.turn.moment].position.layout.places[blocker].covers(square)
          and any leg in delay.escape.legs { passes_over(leg, square) }
      }
    }
}

pub fn find_delays(chart: Chart, history: History) -> List<Delay> {
  claim every delay in result { really_happened(history, delay) }

  var delays = List<Delay>()
  for turn in race_turns(history) {
    for vehicle in turn.player.fleet() {
      if delay_of(chart, history, turn, vehicle) is some(delay) { delays.push(delay) }
    }
  }

  delays
}

fn delay_of(chart: Chart, history: History, turn: Turn, vehicle: Vehicle) -> Delay? {
  claim if result is some(delay) { really_happened(history, delay) }

  if turn.moved == vehicle { return none }
  escape = try quickest_escape(chart, history.moments[turn.moment].position.layout, vehicle)
  if escape.blockers.is_empty() { none } else { Delay { turn, escape } }
}

// A parking is to blame for a delay if its vehicle stood on the route before its first maneuver.
pub spec fn is_parking_to_blame(history: History, delay: Delay, vehicle: Vehicle) -> Bool {
  vehicle != delay.escape.vehicle
    and (any square in delay.escape.squares { delay.escape.layout.places[vehicle].covers(square) })
    and every i, move in history.moves {
      if move is :drive(driven, _) and driven == vehicle { i >= delay.turn.moment }
    }
}

// Nobody is told that a parking was in the way of a route that never touched its squares.
pub proof fn blamed_parking_was_in_the_way(history: History, delay: Delay, vehicle: Vehicle) {
  require really_happened(history, delay) and is_parking_to_blame(history, delay, vehicle)
  claim any move in history.moves {
    move is :park(parked, pose) and parked == vehicle and any square: Square {
      pose.covers(square) and any leg in delay.escape.legs { passes_over(leg, square) }
    }
  }
}

// The delays that name one vehicle as a blocker. Only those from `before_moving` count against its
// parking, even if it later comes back to the same squares.
pub data Holdups { before_moving: List<Delay> = [], after_moving: List<Delay> = [] }

pub fn holdups_by(history: History, delays: [Delay], blocker: Vehicle) -> Holdups {
  claim identical(
    result.before_moving,
    delays.filter(delay => is_parking_to_blame(history, delay, blocker)),
  )

  // No delay that names the vehicle is lost, and none is listed twice.
  claim is_permutation(
    result.before_moving + result.after_moving,
    delays.filter(delay => delay.escape.blockers.has(blocker)),
  )

  var holdups = Holdups {}
  for delay in delays {
    if not delay.escape.blockers.has(blocker) { continue }
    if had_moved(history, delay, blocker) {
      holdups.after_moving.push(delay)
    } else {
      holdups.before_moving.push(delay)
    }
  }

  holdups
}

fn had_moved(history: History, delay: Delay, blocker: Vehicle) -> Bool {
  history.moves[..delay.turn.moment].any(move => move is :drive(driven, _) and driven == blocker)
}

// The position in the history of the move that parked this vehicle.
pub fn parking_of(history: History, vehicle: Vehicle) -> Size? {
  claim if result is some(index) {
    history.moves[index] is :park(parked, _) and parked == vehicle
  }

  history.moves.find_where(move => move is :park(parked, _) and parked == vehicle)
}

// The round in which a blocker drove to where it was in the way, unless it was parked there.
pub fn round_of_arrival(history: History, delay: Delay, blocker: Vehicle) -> Int? {
  index = try history.moves[..delay.turn.moment].find_last_where(move => move.vehicle() == blocker)
  if history.moves[index] is :drive(_, _) { history.moments[index].round() } else { none }
}
