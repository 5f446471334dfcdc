// Follows the games when another tab changes them.
import ../rules/game { Move }
import ../session
import ../tries/games { Slot }
import ./playback
import ./starting

// What the other tab did to the game that was shown. It's `replaced` if moves were taken back, or
// another game is shown.
type Change = replaced | no_move | one_move | several_moves

type Shown = real_game | unfinished_try | finished_try
type Response = show_at_once | drive_latest_move | keep_playing_out

table response_to(change: Change, shown: Shown, was_playing_out: Bool) -> Response {
  :replaced      | _               | _    => :show_at_once
  // The other tab's computer doesn't know that this one is playing the try out, and may move.
  _              | :unfinished_try | true => :keep_playing_out
  :no_move       | _               | _    => :show_at_once
  // A try that has been played out goes straight to its result in this tab too.
  :several_moves | :finished_try   | _    => :show_at_once
  // Then this tab's computer doesn't answer early, and the move's notices are seen in every tab.
  _              | _               | _    => :drive_latest_move
}

pub fn follow() {
  if not session.is_stale() { return }

  // If Play again is asking, that's about the games as they were.
  starting.withdraw_question()

  (known_game, known_moves) = (session.games.shown, copy session.history.moves)
  was_playing_out = playback.activity is :playing_out
  playback.settle()
  session.load()

  match response_to(change_since(known_game, known_moves), shown_now(), was_playing_out) {
    :show_at_once => {}
    :drive_latest_move => playback.show_drive()
    :keep_playing_out => playback.begin_playing_out()
  }
}

fn change_since(known_game: Slot?, known_moves: [Move]) -> Change {
  if session.games.shown != known_game { return :replaced }
  match session.history.moves.strip_prefix(known_moves)?.size {
    none => :replaced
    some(0) => :no_move
    some(1) => :one_move
    else => :several_moves
  }
}

fn shown_now() -> Shown {
  if not session.is_try_shown { return :real_game }
  if session.is_unfinished_try { :unfinished_try } else { :finished_try }
}
