// Play from here and Try another place each start a try.
import test_tabs { wait }
import ../../rules/samples { game_g, game_r, game_t, written_moves }
import ../helpers/opening { open_saved }
import ../helpers/readings { fleet, heading, listed_games, on_deck, picked, scores, try_mark }
import ../helpers/steps { finish_a_try_of_t, move, try_another_place }

with test_tabs

test "Play from here starts a try at the moment shown, which is saved as it's played" {
  tab = open_saved(written_moves(game_r))
  tab.type("Move", "11")
  tab.click("Play from here")
  expect try_mark(tab) == "Try 1" and heading(tab) == "Red to move" and scores(tab) == ["0", "40"]
  move(tab, "Red trailer 1", "Ramp F")
  tab.reload()
  expect scores(tab) == ["80", "40"]
}

test "a try of another place starts just before the parking, with its vehicle picked" {
  tab = open_saved(written_moves(game_t))
  try_another_place(tab, "Red van 2 at F2–F4")
  expect picked(tab) == "Red van 2" and on_deck(tab) == 0
  tab.click("Red car 4")
  expect picked(tab) == "Red car 4"

  // What was picked in one try isn't picked in the next.
  tab.click("Go to the real game")
  try_another_place(tab, "Red car 5 at A1–A2")
  expect try_mark(tab) == "Try 2" and picked(tab) == "Red car 5"
  expect on_deck(tab) == 4 and tab.is_disabled("Undo")
}

test "the person makes that one move for the computer, even after a reload or an Undo" {
  tab = open_saved(written_moves(game_g), rival: :captain)
  try_another_place(tab, "Blue van 3 at D5–F5")
  for _ in 0..2 {
    wait(3s)
    expect heading(tab) == "Blue to load" and picked(tab) == "Blue van 3"
    tab.reload()
  }

  tab.set_frame_rate(5)
  move(tab, "Blue van 3", "B1")
  expect heading(tab) == "Red to load" and fleet(tab, "blue") == "quay, G2–G4, A1–C1, E6–F6, E3–F3"
  tab.click("Red van 2")
  tab.click("Undo")
  wait(3s)
  expect heading(tab) == "Blue to load" and picked(tab) == "Blue van 3" and tab.is_disabled("Undo")
}

test "another place can be tried from a try's review, which leaves that try as it was" {
  set_time_limit(2m)
  tab = open_saved(written_moves(game_t))
  finish_a_try_of_t(tab)
  try_another_place(tab, "Blue car 4 at E1–F1")
  expect try_mark(tab) == "Try 2" and picked(tab) == "Blue car 4"
  move(tab, "Blue car 4", "H5")
  expect listed_games(tab) == [
    "Real game: Blue wins, 263 to 143",
    "Try 1: Blue wins, 274 to 171 R1 G1–G4 on move 3",
    "Try 2: unfinished R1 G1–G4 on move 3",
  ]
}
