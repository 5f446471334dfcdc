// Stepping through a finished game.
import test_tabs { wait }
import ../../rules/samples { game_r, written_moves }
import ../helpers/opening { open_saved }
import ../helpers/readings { caption, heading, on_deck }

with test_tabs

test "a finished game can be stepped through, and takes no moves meanwhile" {
  tab = open_saved(written_moves(game_r))
  expect heading(tab) == "Red wins, 251 to 240" and tab.is_disabled("Next move")
  tab.click("Previous move")
  expect on_deck(tab) == 1 and caption(tab) == "Blue van 3 drove to E2–G2."

  tab.press(",")
  expect caption(tab) == "Red van 3 went ashore for 48."

  tab.type("Move", "2")
  tab.click("D4")
  wait(2s)
  expect on_deck(tab) == 2 and tab.is_visible("2 / 22")
  tab.click("Next move")
  tab.click("Next move")
  wait(2s)
  expect on_deck(tab) == 4 and caption(tab) == "Blue car 5 parked at G3–H3."
}
