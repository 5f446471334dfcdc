// What the page is doing with the game that's shown, and so which moment of it is on the deck.
import widgets/toasts
import ../news { notices }
import ../rules/game { Drive, Game }
import ../session
import ./animation

pub type Activity =
  // The game is shown as it stands. It waits for a move, or else it's over and under review.
  | at_latest
  // The latest move has been made, but the game is shown as it was until the vehicle has stopped.
  | driving(Drive)
  // The computer is finishing a try, which is shown as it was meanwhile.
  | playing_out
  // The review has stepped to the deck as it was after this many moves.
  | reviewing(count: Size)
  // The review is driving the last of this many moves again.
  | replaying(count: Size, drive: Drive)

pub var activity = Activity.at_latest

pub live drive: Drive? = match @activity {
  :driving(under_way) | :replaying(_, under_way) => under_way
  else => none
}

// The number of moves that the page will show as made, once any drive has ended.
pub live destination: Size = match @activity {
  :reviewing(count) | :replaying(count, _) => count
  else => session.history.moves.size
}

// The number of moves that it shows as made now.
pub live moment: Size = @destination - if @drive is none { 0 } else { 1 }
pub live game: Game = session.history.moments[@moment]

pub live awaits_move = @activity is :at_latest and @game.phase != :over
pub live is_reviewing = @activity is :reviewing(_) | :replaying(_, _) or @game.phase == :over

// Drops whatever is under way, and shows the game as it stands. Whoever takes moves back, or shows
// another game, has to call this, since the activity is about the moves as they were.
pub fn settle() { switch_to(:at_latest) }

pub fn begin_playing_out() { switch_to(:playing_out) }

// Steps the review to the deck after this many moves.
pub fn step_to(count: Int) {
  if @is_reviewing {
    switch_to(:reviewing(Size(count.clamp(0, session.history.moves.size))))
  }
}

// Has the review drive the move that's at this position in the history.
pub fn replay(index: Size) {
  if not @is_reviewing or index >= session.history.moves.size { return }
  step_to(index + 1)
  show_drive()
}

fn switch_to(next: Activity) {
  show_drive.stop()
  @activity = next
}

// Drives the move that led to the destination. A new move's notices follow, but not a replay's.
pub action show_drive() {
  restart if running

  (count, is_replay) = (@destination, @activity is :reviewing(_))
  shown = session.history.moments[count].last_drive else return
  if animation.is_wanted() {
    @activity = if is_replay { :replaying(count, shown) } else { :driving(shown) }
    await animation.run(shown)
    @activity = if is_replay { :reviewing(count) } else { :at_latest }
  }

  if is_replay { return }
  for notice in notices(session.history.moments[count - 1], @game) { toasts.show(notice) }
}
