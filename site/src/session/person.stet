// A person's moves, and taking them back.
import ../rules/game { Move }
import ../session
import ./computer
import ./playback

pub live may_move = playback.awaits_move and computer.thinker is none

live latest_own_move: Size? = find_latest_own_move()
pub live can_undo = @latest_own_move is not none

fn find_latest_own_move() -> Size? {
  for count in reverse session.games.fixed_moves()..session.history.moves.size {
    if computer.mover_after(count) is none { return count }
  }

  none
}

pub fn play(move: Move) {
  if @may_move and session.play(move) { playback.show_drive() }
}

// Takes back a person's latest move, and any that the computer has made since.
pub fn undo() {
  count = @latest_own_move else return
  playback.settle()
  session.rewind(count)
}
