// Play it out, which has the computer finish a try for both sides.
import ../session
import ./computer
import ./playback

pub live can_start = session.is_unfinished_try and playback.activity is not :playing_out

pub fn start() {
  if @can_start { playback.begin_playing_out() }
}

// The moves are made in a copy, so that none is kept if this is called off.
task play_both_sides {
  run while playback.activity is :playing_out
  restart on session.history.moves

  var line = copy session.history
  while line.latest().phase != :over {
    // The page draws and hears its events between moves.
    await sleep(1ms)
    move = computer.next_move(line, :bosun) else panic("an unfinished game has no move")
    if not line.play(move) { panic("the computer chose an illegal move") }
  }

  await sleep(computer.listening_time)
  session.play_all(line.moves[session.history.moves.size..])
  playback.settle()
}
