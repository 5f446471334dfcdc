// Each turn of a finished race, including those that were missed.
import ../rules/fares { round_after }
import ../rules/fleet { Player, Vehicle, owner_of }
import ../rules/history { History }

part proofs/turns

// `number` counts from 0, and `moment` is where the history has the deck as the player found it.
pub data Turn { number: Size, player: Player, moment: Size, moved: Vehicle? }

pub fn Turn.round(self) -> Int { round_after(@number) }

// The turn's moment comes after every parking and the maneuvers of earlier turns, and before the
// rest. Its player either made the next move from there, or had none to make.
pub spec fn really_came(history: History, turn: Turn) -> Bool {
  turn.moment < history.moments.size
    and history.moments[turn.moment].phase != :loading
    and (every i, move in history.moves {
      (i < turn.moment) == (move is :park(_, _) or history.moments[i].race_turns < turn.number)
    })
    and match turn.moved {
      some(vehicle) => history.moves.get(turn.moment) is some(:drive(driven, _))
        and driven == vehicle
        and owner_of(vehicle) == turn.player
        and history.moments[turn.moment].race_turns == turn.number
      none => not history.moments[turn.moment].position.can_maneuver(turn.player)
    }
}

pub fn race_turns(history: History) -> List<Turn> {
  claim every number, turn in result { turn.number == number and really_came(history, turn) }
  claim every i in 1..result.size { result[i].player != result[i - 1].player }
  claim result.size
    == history.latest().race_turns + if history.latest().is_gridlocked() { 2 } else { 0 }

  // Whoever parked last has the first turn.
  claim if result.first() is some(first) {
    history.moves[first.moment - 1] is :park(vehicle, _) and owner_of(vehicle) == first.player
  }

  // No maneuver is left out.
  claim every i, move in history.moves {
    if move is :drive(_, _) {
      result.get(history.moments[i].race_turns) is some(turn)
        and turn.moment == i
        and turn.moved == move.vehicle()
    }
  }

  proof race_goes_forward(history)
  start = history.moments.find_where(game => game.phase != :loading) else return []
  starter = history.moments[start - 1].turn
  proof players_alternate(history, start)

  // In a gridlock, each player has one more turn, on which they find that they can't move.
  count = history.latest().race_turns + if history.latest().is_gridlocked() { 2 } else { 0 }
  List.filled_by(count, number => turn_at(history, starter, number))
}

fn turn_at(history: History, starter: Player, number: Size) -> Turn {
  proved require history.latest().phase == :over or number < history.latest().race_turns
  proved require is_started_by(history, starter)
  claim result.number == number and result.player == player_on(number, starter)
  claim really_came(history, result)

  proof race_goes_forward(history)
  moment = history.moments.find_where(game => game.phase != :loading and game.race_turns >= number)
    else history.moves.size
  was_taken = history.moments[moment].race_turns == number

  prove if moment < history.moves.size { takes_a_turn(history, moment) }

  Turn {
    number,
    player: player_on(number, starter),
    moment,
    moved: if was_taken { history.moves.get(moment)?.vehicle() } else { none },
  }
}

fn player_on(number: Size, starter: Player) -> Player {
  if number % 2 == 0 { starter } else { starter.rival() }
}
