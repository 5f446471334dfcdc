// The computer's turn.
import ../engine/opponent { Skill, choose_move }
import ../rules/game { Move }
import ../rules/history { History }
import ../session
import ../tries/old_parking { old_parking }
import ./playback

// The computer waits this long before a move, and longer while the ferry crosses.
const thinking_time = 300ms
const crossing_time = 1700ms

// The page hears nothing while the computer chooses, so it waits this long again once it has. An
// Undo or a new game in another tab has to get through, or the move would be saved over it.
pub const listening_time = 100ms

// The dispatcher whose move the page is waiting for, unless that's a person.
pub live thinker: Skill? = if playback.awaits_move { mover_after(playback.moment) } else { none }

// Who makes the next move after this many, unless it's a person.
pub fn mover_after(count: Size) -> Skill? {
  if session.games.vehicle_to_try(count) is not none { return none }
  session.setup.computer_for(session.history.moments[count].turn)
}

task take_turn {
  run while @thinker is not none
  restart on session.setup, session.games.shown, session.history.moves

  is_race_start =
    playback.game.phase == :racing and session.history.moves.last() is some(:park(_, _))
  await sleep(if is_race_start { crossing_time } else { thinking_time })
  move = next_move(session.history, @thinker else return) else return
  await sleep(listening_time)
  if session.play(move) { playback.show_drive() }
}

// The next move in a line of play of the game that's shown. It's none once that's over.
pub fn next_move(line: History, skill: Skill) -> Move? {
  if session.is_try_shown and old_parking(session.games.real, line.latest()) is some(move) {
    return move
  }

  choose_move(session.chart.value, line.latest(), skill, Size(session.setup.seed) + line.moves.size)
}
