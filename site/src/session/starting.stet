// Starting a new game, which discards the real game and its tries.
import widgets/dialog
import ../session
import ../setup { Setup }
import ./playback

pub fn new_game(chosen: Setup) {
  playback.settle()
  session.start(chosen)
}

pub action play_again() {
  skip if running

  tries = session.games.try_count()
  if tries == 0 or await agrees_to_discard(tries) { rematch() }
}

// A new game with the same setup. The claims in app.stet name this function, to tell Play again,
// which has to ask before it discards a try, from New game, which needn't.
fn rematch() { new_game(session.setup) }

fn agrees_to_discard(tries: Size) -> Bool {
  await dialog.confirm(
    "Discard {tries.with_noun("try", "tries")} and play again?",
    detail: "The real game would go too, and there's no Undo.",
    accept: "Discard",
    is_destructive: true,
  )
}

// Takes Play again's question away, if it's being asked, and starts no game.
pub fn withdraw_question() { play_again.stop() }
