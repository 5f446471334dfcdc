// Finds the delays in a race, and traces each one back to the moves that caused it.
import ../engine/chart { Chart }
import ../engine/forecast { quickest_escape }
import ../rules/escape { Escape }
import ../rules/fleet { Vehicle, owner_of }
import ../rules/geometry { Square }
import ../rules/history { History, parkings_come_first, was_parked }
import ../rules/road { passes_over }
import ./turns { Turn, race_turns, really_came }

// A turn on which a vehicle stayed where it was, with someone in each of its quickest ways ashore.
pub data Delay { turn: Turn, escape: Escape }

// No other delay in the game has the same vehicle and turn.
pub fn Delay.id(self) -> (Vehicle, Size) { (@escape.vehicle, @turn.number) }

// The delay names a blocker, and each one that it names was on its route at that point of the game.
spec fn really_happened(history: History, delay: Delay) -> Bool {
  delay.turn.moment < history.moments.size
    and delay.escape.layout == history.moments[delay.turn.moment].position.layout
    and not delay.escape.blockers.is_empty()
    and every blocker in delay.escape.blockers {
      blocker != delay.escape.vehicle and any square: Square {
        history.moments[delay.turn.moment].position.layout.places[blocker].covers(square)
          and any leg in delay.escape.legs { passes_over(leg, square) }
      }
    }
}

// It was its owner's turn, and the vehicle stayed where it was.
spec fn stayed_put(turn: Turn, vehicle: Vehicle) -> Bool {
  owner_of(vehicle) == turn.player and turn.moved != vehicle
}

// The vehicle stayed put, and the forecast for that turn's deck has someone in its way.
spec fn is_held_up(chart: Chart, history: History, turn: Turn, vehicle: Vehicle) -> Bool {
  opaque

  stayed_put(turn, vehicle)
    and history.moments.get(turn.moment) is some(game)
    and quickest_escape(chart, game.position.layout, vehicle) is some(escape)
    and not escape.blockers.is_empty()
}

spec fn has_all_on(chart: Chart, history: History, turn: Turn, delays: [Delay]) -> Bool {
  every vehicle: Vehicle {
    if is_held_up(chart, history, turn, vehicle) {
      any delay in delays { delay.turn == turn and delay.escape.vehicle == vehicle }
    }
  }
}

spec fn are_distinct(delays: [Delay]) -> Bool {
  every later in 0..delays.size {
    every earlier in 0..later { delays[earlier].id() != delays[later].id() }
  }
}

pub fn find_delays(chart: Chart, history: History) -> List<Delay> {
  claim every delay in result { really_happened(history, delay) }

  // Each delay is on a turn of the race, and so has that turn's round and deck.
  claim every delay in result {
    race_turns(history).get(delay.turn.number) == delay.turn
      and really_came(history, delay.turn)
      and is_held_up(chart, history, delay.turn, delay.escape.vehicle)
  }

  // No delay is left out, and none is listed twice.
  claim every turn in race_turns(history) { has_all_on(chart, history, turn, result) }
  claim are_distinct(result)

  var delays = List<Delay>()
  turns = race_turns(history)
  for number, turn in turns {
    invariant every delay in delays {
      delay.turn.number < number and turns[delay.turn.number] == delay.turn
    }

    invariant every delay in delays {
      really_happened(history, delay)
        and is_held_up(chart, history, delay.turn, delay.escape.vehicle)
    }

    delays.extend(delays_on(chart, history, turn))
  }

  delays
}

fn delays_on(chart: Chart, history: History, turn: Turn) -> List<Delay> {
  claim every delay in result {
    delay.turn == turn
      and really_happened(history, delay)
      and is_held_up(chart, history, turn, delay.escape.vehicle)
  }

  claim has_all_on(chart, history, turn, result) and are_distinct(result)

  turn.player.fleet().filter_map(vehicle => delay_of(chart, history, turn, vehicle))
}

fn delay_of(chart: Chart, history: History, turn: Turn, vehicle: Vehicle) -> Delay? {
  claim if result is some(delay) {
    really_happened(history, delay) and delay.turn == turn and delay.escape.vehicle == vehicle
  }

  claim if owner_of(vehicle) == turn.player {
    (result is not none) == is_held_up(chart, history, turn, vehicle)
  }

  if turn.moved == vehicle { return none }
  escape = try quickest_escape(chart, history.moments[turn.moment].position.layout, vehicle)
  if escape.blockers.is_empty() { none } else { Delay { turn, escape } }
}

// A parking is to blame for a delay if its vehicle stood on the route before its first maneuver.
pub spec fn is_parking_to_blame(history: History, delay: Delay, vehicle: Vehicle) -> Bool {
  vehicle != delay.escape.vehicle
    and (any square in delay.escape.squares { delay.escape.layout.places[vehicle].covers(square) })
    and every i, move in history.moves {
      if move is :drive(driven, _) and driven == vehicle { i >= delay.turn.moment }
    }
}

// Nobody is told that a parking was in the way of a route that never touched its squares.
pub proof fn blamed_parking_was_in_the_way(history: History, delay: Delay, vehicle: Vehicle) {
  require really_happened(history, delay) and is_parking_to_blame(history, delay, vehicle)
  claim any move in history.moves {
    move is :park(parked, pose) and parked == vehicle and any square: Square {
      pose.covers(square) and any leg in delay.escape.legs { passes_over(leg, square) }
    }
  }
}

// The delays that name one vehicle as a blocker. Only those from `before_moving` count against its
// parking, even if it later comes back to the same squares.
pub data Holdups { before_moving: List<Delay> = [], after_moving: List<Delay> = [] }

pub fn holdups_by(history: History, delays: [Delay], blocker: Vehicle) -> Holdups {
  claim identical(
    result.before_moving,
    delays.filter(delay => is_parking_to_blame(history, delay, blocker)),
  )

  // No delay that names the vehicle is lost, and none is listed twice.
  claim is_permutation(
    result.before_moving + result.after_moving,
    delays.filter(delay => delay.escape.blockers.has(blocker)),
  )

  var holdups = Holdups {}
  for delay in delays {
    if not delay.escape.blockers.has(blocker) { continue }
    if had_moved(history, delay, blocker) {
      holdups.after_moving.push(delay)
    } else {
      holdups.before_moving.push(delay)
    }
  }

  holdups
}

fn had_moved(history: History, delay: Delay, blocker: Vehicle) -> Bool {
  history.moves[..delay.turn.moment].any(move => move is :drive(driven, _) and driven == blocker)
}

// The position in the history of the move that parked this vehicle.
pub fn parking_of(history: History, vehicle: Vehicle) -> Size? {
  claim if result is some(index) {
    history.moves[index] is :park(parked, _) and parked == vehicle
  }

  // Each vehicle that's ever on the deck has one, so every blocker can be linked to its parking.
  claim every game in history.moments {
    if game.position.layout.places[vehicle] is :parked(_) { result is not none }
  }

  proof was_parked(history, vehicle)
  history.moves.find_where(move => move is :park(parked, _) and parked == vehicle)
}

// The round in which a blocker drove to where it was in the way, unless it was parked there.
pub fn round_of_arrival(history: History, delay: Delay, blocker: Vehicle) -> Int? {
  claim (result is not none) == any i in 0..delay.turn.moment {
    history.moves.get(i) is some(:drive(driven, _)) and driven == blocker
  }

  // It drove in that round, and has stood in the same place since.
  claim if result is some(round) {
    any i in 0..delay.turn.moment {
      history.moves[i] is :drive(driven, _)
        and driven == blocker
        and history.moments[i].round() == round
        and every later in i + 1..delay.turn.moment { history.moves[later].vehicle() != blocker }
    }
  }

  proof parkings_come_first(history)
  index = try history.moves[..delay.turn.moment].find_last_where(move => move.vehicle() == blocker)
  if history.moves[index] is :drive(_, _) { history.moments[index].round() } else { none }
}
