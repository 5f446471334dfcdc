import ../engine/chart { Chart }
import ../rules/deck { Deck }
import ../rules/fleet { all_vehicles }
import ../rules/geometry { Square }
import ../rules/history { History }
import ../rules/samples { game_v, game_w, random_history, written_moves }
import ../words { short_name }
import ./delays { find_delays, round_of_arrival }

fn summary(wait: Wait) -> Text {
  blockers = wait.first().escape.blockers.map(short_name).join(" ")
  "{short_name(wait.vehicle())} {wait.first_round()}-{wait.last_round()} by {blockers}"
}

test "a wait ends at a gap, or when a blocker comes or goes" {
  delays = find_delays(Chart(:puffin), History.replayed(:puffin, written_moves(game_w)))
  waits = waits_in(delays).map(summary)
  expect delays.size == 38 and waits.size == 25
  expect waits.filter(it => it.starts_with("R2") or it.starts_with("R4")) == [
    "R2 1-8 by R5",
    "R2 9-9 by B5",
    "R2 10-10 by R1 B5",
    "R2 13-13 by R4",
    "R4 4-4 by R5",
    "R4 6-8 by R5",
  ]
}

expect waits_in([]).is_empty()

// Who held the vehicle up in this round, and the squares of its route in any order.
fn holdup_in(delays: [Delay], vehicle: Vehicle, round: Int) -> (Text, Set<Square>)? {
  delay = try delays.first_where(it => it.escape.vehicle == vehicle and it.turn.round() == round)
  (delay.escape.blockers.sorted().map(short_name).join(" "), Set.of(delay.escape.squares))
}

test "in any game, the waits are the longest runs of rounds behind the same vehicles on one route" {
  set_time_limit(2m)

  // Few random games have a route that changes behind the same vehicles, as one does in game V.
  history = if each(true, false) {
    random_history(each(Deck.all), each(0..3))
  } else {
    History.replayed(:puffin, written_moves(game_v))
  }

  delays = find_delays(Chart(history.latest().position.layout.deck), history)

  var runs = List<Text>()
  for vehicle in all_vehicles {
    for first in 1..=history.latest().round() + 1 {
      holdup = holdup_in(delays, vehicle, first) else continue
      if holdup_in(delays, vehicle, first - 1) == holdup { continue }
      var last = first
      while holdup_in(delays, vehicle, last + 1) == holdup { last += 1 }
      runs.push("{short_name(vehicle)} {first}-{last} by {holdup.0}")
    }
  }

  expect runs.size < delays.size and waits_in(delays).map(summary) == runs
}

test "a blocker is said to have moved unless its first round's place and line hold throughout" {
  set_time_limit(2m)
  ferry = each(Deck.all)
  history = random_history(ferry, each(0..3))
  for wait in waits_in(find_delays(Chart(ferry), history)) {
    first = wait.first()
    changed = first.escape.blockers.filter(blocker => wait.delays.any(delay => {
      delay.escape.layout.places[blocker] != first.escape.layout.places[blocker]
        or round_of_arrival(history, delay, blocker) != round_of_arrival(history, first, blocker)
    }))

    expect wait.moved_blockers(history) == changed
  }
}
