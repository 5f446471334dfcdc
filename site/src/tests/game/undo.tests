// Undo, in the real game and in a try.
import test_tabs { wait }
import ../../rules/samples { game_t, written_moves }
import ../helpers/opening { open_duel, open_page, open_saved }
import ../helpers/readings { empty_fleet, fleet, heading, listed_games, try_mark }
import ../helpers/steps { move, new_game, play_from }

with test_tabs

test "undo takes back one move between friends, even while it's being driven" {
  tab = open_duel()
  expect tab.is_disabled("Undo")
  move(tab, "Red van 2", "G5")
  tab.click("D3")
  tab.click("Undo")
  wait(2s)
  expect heading(tab) == "Blue to load" and fleet(tab, "blue") == empty_fleet
  tab.reload()
  expect fleet(tab, "red") == "quay, F5–H5, quay, quay, quay" and fleet(tab, "blue") == empty_fleet
}

test "undo takes back the computer's answer too, but not its opening move" {
  tab = open_page()
  new_game(tab, ["Blue, loading last"])
  wait(3s)
  opening = fleet(tab, "red")
  expect tab.is_disabled("Undo")
  move(tab, "Blue car 4", "A1")
  wait(3s)
  expect fleet(tab, "red") != opening
  tab.click("Undo")
  wait(3s)
  expect fleet(tab, "red") == opening and fleet(tab, "blue") == empty_fleet
}

test "a try is marked, and Undo stops at its start" {
  tab = open_saved(written_moves(game_t))
  expect try_mark(tab) == "" and listed_games(tab) == []
  play_from(tab, 4)
  expect try_mark(tab) == "Try 1" and heading(tab) == "Red to load" and tab.is_disabled("Undo")
  move(tab, "Red car 5", "A1")
  for _ in 0..2 { tab.press("u") }
  expect fleet(tab, "blue") == "quay, quay, A3–A5, E1–F1, quay" and tab.is_disabled("Undo")
  expect fleet(tab, "red") == "B3–E3, F2–F4, quay, quay, quay"
}

test "the real game has no Undo until its last try is deleted" {
  tab = open_saved(written_moves(game_t))
  play_from(tab, 4)
  tab.click("Go to the real game")
  tab.press("u")
  expect try_mark(tab) == "" and tab.is_visible("16 / 16") and tab.is_disabled("Undo")
  tab.click("Delete Try 1")
  tab.click("Undo")
  expect heading(tab) == "Red to move" and listed_games(tab) == []
}
