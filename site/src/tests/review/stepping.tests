// Stepping through a finished game.
import test_tabs { wait }
import ../../rules/game { Move }
import ../../rules/maneuver { Maneuver }
import ../../rules/samples { game_f, game_r, written_moves }
import ../helpers/opening { open_saved }
import ../helpers/readings { caption, heading, on_deck }
import ../helpers/steps { press_each }

with test_tabs

test "a finished game can be stepped through, and takes no moves meanwhile" {
  tab = open_saved(written_moves(game_r))
  expect heading(tab) == "Red wins, 251 to 240" and tab.is_disabled("Next move")
  tab.click("Previous move")
  expect on_deck(tab) == 1 and caption(tab) == "Blue van 3 drove to E2–G2."

  tab.press(",")
  expect caption(tab) == "Red van 3 went ashore for 48."

  tab.type("Move", "2")
  tab.click("D4")
  wait(2s)
  expect on_deck(tab) == 2 and tab.is_visible("2 / 22")
  tab.click("Next move")
  tab.click("Next move")
  wait(2s)
  expect on_deck(tab) == 4 and caption(tab) == "Blue car 5 parked at G3–H3."
}

// The same move, if Red's trailer had parked facing the other way.
fn with_trailer_turned(move: Move) -> Move {
  match move {
    :park(0, place) => :park(0, place.flipped())
    :drive(0, maneuver) => :drive(0, Maneuver { ..maneuver, in_reverse: not maneuver.in_reverse })
    else => move
  }
}

// A written game doesn't say which way a vehicle faces, and that decides the caption's verb.
test "the period key plays the next move, and does nothing after the last" {
  moves = written_moves(game_f)
  (game, verb) = each((moves, "drove"), (moves.map(with_trailer_turned), "reversed"))
  tab = open_saved(game)
  tab.type("Move", "5")
  press_each(tab, ".")
  expect tab.is_visible("6 / 14") and caption(tab) == "Red trailer 1 {verb} to C1–F1."
  tab.type("Move", "14")
  press_each(tab, ".")
  expect tab.is_visible("14 / 14")
}
