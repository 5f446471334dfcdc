// Starting, keeping and deleting tries. The numbered cases are those of the ticket that added them.
import test_tabs
import ./rules/samples { game_t, written_moves }
import ./tests/helpers/opening { open_saved }
import ./tests/helpers/readings { fleet, heading, listed_games, try_mark }
import ./tests/helpers/steps { move, play_from }

with test_tabs

test "a try is marked, and Undo stops at its start" {
  tab = open_saved(written_moves(game_t))
  expect try_mark(tab) == "" and listed_games(tab) == []
  play_from(tab, 4)
  expect try_mark(tab) == "Try 1" and heading(tab) == "Red to load" and tab.is_disabled("Undo")
  move(tab, "Red car 5", "A1")
  for _ in 0..2 { tab.press("u") }
  expect fleet(tab, "blue") == "quay, quay, A3–A5, E1–F1, quay" and tab.is_disabled("Undo")
  expect fleet(tab, "red") == "B3–E3, F2–F4, quay, quay, quay"
}

test "the real game has no Undo until its last try is deleted" {
  tab = open_saved(written_moves(game_t))
  play_from(tab, 4)
  tab.click("Go to the real game")
  tab.press("u")
  expect try_mark(tab) == "" and tab.is_visible("16 / 16") and tab.is_disabled("Undo")
  tab.click("Delete Try 1")
  tab.click("Undo")
  expect heading(tab) == "Red to move" and listed_games(tab) == []
}
