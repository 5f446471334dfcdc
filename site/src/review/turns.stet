// Each turn of a finished race, including those that were missed.
import ../rules/fares { round_after }
import ../rules/fleet { Player, Vehicle }
import ../rules/history { History }

// `number` counts from 0, and `moment` is where the history has the deck as the player found it.
pub data Turn { number: Size, player: Player, moment: Size, moved: Vehicle? }

pub fn Turn.round(self) -> Int { round_after(@number) }

pub fn race_turns(history: History) -> List<Turn> {
  start = history.moments.find_where(game => game.phase != :loading) else return []
  starter = history.moments[start - 1].turn

  // In a gridlock, each player has one more turn, on which they find that they can't move.
  count = history.latest().race_turns + if history.latest().is_gridlocked() { 2 } else { 0 }
  List.filled_by(count, number => {
    moment = history.moments.find_where(
      game => game.phase != :loading and game.race_turns >= number
    ) else history.moves.size
    was_taken = history.moments[moment].race_turns == number

    Turn {
      number,
      player: if number % 2 == 0 { starter } else { starter.rival() },
      moment,
      moved: if was_taken { history.moves.get(moment)?.vehicle() } else { none },
    }
  })
}
