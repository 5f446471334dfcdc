// How the turn passes through a history.
part of turns

spec fn is_started_by(history: History, starter: Player) -> Bool {
  every game in history.moments {
    game.phase == :loading or game.turn == player_on(game.race_turns, starter)
  }
}

// What one move does to the turn.
spec fn takes_a_turn(history: History, i: Int) -> Bool {
  0 <= i < history.moves.size and {
    (before, move, after) = (history.moments[i], history.moves[i], history.moments[i + 1])
    owner_of(move.vehicle()) == before.turn
      and if move is :park(_, _) {
        before.phase == :loading and (after.phase == :loading or after.is_due_to(before.turn, 0))
      } else {
        before.phase == :racing and after.is_due_to(before.turn.rival(), before.race_turns + 1)
      }
  }
}

proof fn move_takes_a_turn(history: History, i: Size) {
  require i < history.moves.size
  claim takes_a_turn(history, i)
}

proof fn race_goes_forward(history: History) {
  claim every i in 0..history.moves.size { takes_a_turn(history, i) }
  claim every later in 0..history.moments.size {
    every earlier in 0..later {
      if history.moments[earlier].phase != :loading {
        history.moments[later].phase != :loading
          and history.moments[earlier].race_turns < history.moments[later].race_turns
      }
    }
  }

  prove every i in 0..history.moves.size { takes_a_turn(history, i) } by {
    move_takes_a_turn(history, i)
  }

  prove every later in 0..history.moments.size {
    every earlier in 0..later {
      if history.moments[earlier].phase != :loading {
        history.moments[later].phase != :loading
          and history.moments[earlier].race_turns < history.moments[later].race_turns
      }
    }
  } by {
    if later > 0 { move_takes_a_turn(history, later - 1) }
  }
}

proof fn players_alternate(history: History, start: Size) {
  require 0 < start < history.moments.size
  require every i in 0..history.moments.size {
    (history.moments[i].phase == :loading) == (i < start)
  }

  claim is_started_by(history, history.moments[start - 1].turn)

  prove every i in start..history.moments.size {
    history.moments[i].turn
      == player_on(history.moments[i].race_turns, history.moments[start - 1].turn)
  } by {
    move_takes_a_turn(history, i - 1)
  }
}
