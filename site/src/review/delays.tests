import ../rules/deck { Deck }
import ../rules/fleet { name_of, owner_of }
import ../rules/maneuver { Maneuver }
import ../rules/samples { full_load, random_history }

const straight_on = Maneuver { steer: :straight }

fn summary(delay: Delay) -> Text {
  blockers = delay.escape.blockers.map(name_of).join(", ")
  "{delay.turn.round()}: {name_of(delay.escape.vehicle)} by {blockers}"
}

test "a vehicle is delayed on its owner's turns, unless it moves or its way is clear" {
  history =
    History.replayed(:puffin, full_load() + [:drive(8, straight_on), :drive(3, straight_on)])
  expect find_delays(Chart(:puffin), history).map(summary) == [
    "1: Blue trailer 1 by Red trailer 1, Blue car 4",
    "1: Blue van 2 by Red trailer 1, Red van 2, Blue trailer 1, Blue car 4",
    "1: Blue van 3 by Red trailer 1, Red van 2, Blue trailer 1, Blue car 4",
    "1: Blue car 5 by Red car 4",
    "1: Red van 2 by Red trailer 1, Red car 5, Blue trailer 1",
    "1: Red van 3 by Red trailer 1, Red van 2, Blue trailer 1, Blue van 2, Blue van 3",
    "1: Red car 5 by Red car 4, Blue car 5",
  ]
}

test "a game with no race has no delays" {
  expect find_delays(Chart(:puffin), History.replayed(:puffin, full_load()[..each(0, 9, 10)])) == []
}

test "each player has one turn a round, and each move is made on one of them" {
  history = random_history(each(Deck.puffin, Deck.selkie, Deck.fulmar), each(0..3))
  turns = race_turns(history)
  expect turns.filter_map(turn => turn.moved)
    == history.moves.filter(move => move is :drive(_, _)).map(move => move.vehicle())

  for turn in turns {
    position = history.moments[turn.moment].position
    match turn.moved {
      some(vehicle) => expect owner_of(vehicle) == turn.player
      none => expect not position.can_maneuver(turn.player)
    }
  }
}

test "every blocker is traced to its parking, and stood there unless it's said to have moved" {
  ferry = each(Deck.puffin, Deck.selkie, Deck.fulmar)
  history = random_history(ferry, each(0..2))
  delays = find_delays(Chart(ferry), history)
  expect not delays.is_empty()

  for delay in delays {
    for blocker in delay.escape.blockers {
      parking = parking_of(history, blocker) else panic("it was never parked")
      arrival = match round_of_arrival(history, delay, blocker) {
        none => parking
        some(round) => history.moments.find_where(game => {
          game.phase == :racing and game.round() == round and game.turn == owner_of(blocker)
        }) else panic("there was no such turn")
      }

      expect arrival < delay.turn.moment
      expect history.moments[arrival + 1].position.layout.places[blocker]
        == delay.escape.layout.places[blocker]
    }
  }
}
