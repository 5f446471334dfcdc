// Playing a try. The numbered cases are those of the ticket that added tries.
import test_tabs { css, wait }
import ./rules/samples { game_g, game_t, written_moves }
import ./steps { fleet, heading, move, open_saved, picked, try_another_place, try_mark }

with test_tabs

test "a try of another place starts just before the parking, with its vehicle picked" {
  tab = open_saved(written_moves(game_t))
  try_another_place(tab, "Red van 2 at F2–F4")
  expect picked(tab) == "Red van 2" and tab.count(css("[data-vehicle]")) == 0
  tab.click("Red car 4")
  expect picked(tab) == "Red car 4"

  // What was picked in one try isn't picked in the next.
  tab.click("Go to the real game")
  try_another_place(tab, "Red car 5 at A1–A2")
  expect try_mark(tab) == "Try 2" and picked(tab) == "Red car 5"
  expect tab.count(css("[data-vehicle]")) == 4 and tab.is_disabled("Undo")
}

test "the person makes that one move for the computer, even after a reload or an Undo" {
  tab = open_saved(written_moves(game_g), setup: `{"skill":"captain"}`)
  try_another_place(tab, "Blue van 3 at D5–F5")
  for _ in 0..2 {
    wait(3s)
    expect heading(tab) == "Blue to load" and picked(tab) == "Blue van 3"
    tab.reload()
  }

  tab.set_frame_rate(5)
  move(tab, "Blue van 3", "B1")
  expect heading(tab) == "Red to load" and fleet(tab, "blue") == "quay, G2–G4, A1–C1, E6–F6, E3–F3"
  tab.click("Red van 2")
  tab.click("Undo")
  wait(3s)
  expect heading(tab) == "Blue to load" and picked(tab) == "Blue van 3" and tab.is_disabled("Undo")
}
