// Repeating one of the real game's parkings in a try.
import test_tabs { BrowserTab, becomes_true, css, wait }
import ../../rules/samples { game_f, game_g, game_t, written_moves }
import ../helpers/opening { open_saved }
import ../helpers/readings { caption, fleet, heading, listed_games, on_deck, scores }
import ../helpers/steps { move, park_as_before, try_another_place, try_trailer_of_g_at }

with test_tabs

fn as_before(tab: BrowserTab) -> Text { tab.texts(css(".as-before")).join("") }

test "the real game has no old parkings" {
  tab = open_saved(written_moves(game_g)[..4])
  expect heading(tab) == "Red to load" and as_before(tab) == ""
}

test "an old parking says what it will shut out and pay, and then does" {
  tab = open_saved(written_moves(game_t))
  try_another_place(tab, "Red trailer 1 at B3–E3")
  tab.click("Lengthwise")
  move(tab, "Red trailer 1", "G2")
  expect as_before(tab) == "Park B4 at E1–F1 as before"
  park_as_before(tab, "B4 at E1–F1")
  expect as_before(tab)
    == "Park R5 at A1–A2 as before It shuts out 5 vehicles, which pays Blue 180."
  park_as_before(tab, "R5 at A1–A2")
  expect scores(tab) == ["0", "180"] and as_before(tab) == ""
}

test "a player with no old parking is told so, and their try waits for them" {
  tab = open_saved(written_moves(game_g))
  try_trailer_of_g_at(tab, "C6")
  for parking in ["B3 at D5–F5", "R3 at D1–D3", "B1 at C2–C5"] { park_as_before(tab, parking) }
  wait(5s)
  expect heading(tab) == "Red to load"
    and as_before(tab) == "Red has no old parking that's still open."
  left = fleet(tab, "red")

  tab.click("Go to the real game")
  expect listed_games(tab)
    == ["Real game: A draw, at 0 each", "Try 1: unfinished R1 B6–E6 on move 5"]
  tab.click("Go to Try 1")
  expect heading(tab) == "Red to load" and fleet(tab, "red") == left
  for _ in 0..4 { tab.click("Undo") }
  expect tab.is_disabled("Undo") and on_deck(tab) == 4
}

test "a parking that would shut out another vehicle can only be made by hand" {
  tab = open_saved(written_moves(game_g))
  try_trailer_of_g_at(tab, "B4")
  for parking in ["B4 at E6–F6", "R3 at D1–D3"] { park_as_before(tab, parking) }
  expect as_before(tab) == "Blue has no old parking that's still open."
  move(tab, "Blue van 3", "E5")
  expect fleet(tab, "blue") == "out +0, G2–G4, D5–F5, E6–F6, E3–F3"
}

test "the computer makes its old parkings" {
  set_time_limit(2m)
  tab = open_saved(written_moves(game_g), rival: :captain)
  try_another_place(tab, "Blue van 3 at D5–F5")
  move(tab, "Blue van 3", "B1")
  tab.click("Park R2 at D4–F4 as before")
  expect becomes_true(5s, () => fleet(tab, "blue") == "C2–C5, G2–G4, A1–C1, E6–F6, E3–F3")
  expect heading(tab) == "The captain is thinking…"
  expect becomes_true(5s, () => heading(tab) == "Red to move")

  tab.click("Go to the real game")
  try_trailer_of_g_at(tab, "B6")
  wait(3s)
  expect fleet(tab, "red").starts_with("A6–D6")
  expect fleet(tab, "blue") == "quay, G2–G4, quay, E6–F6, E3–F3"
}

test "the computer chooses as usual if it has no old parking" {
  tab = open_saved(written_moves(game_g), rival: :bosun)
  try_trailer_of_g_at(tab, "B4")
  wait(3s)
  park_as_before(tab, "R3 at D1–D3")
  wait(3s)
  expect on_deck(tab) == 8 and not fleet(tab, "blue").contains("D5–F5")
}

// Stands Red's trailer across the deck in game F, on the place whose second square is this one.
fn try_trailer_of_f_at(tab: BrowserTab, square: Str) {
  try_another_place(tab, "Red trailer 1 at B1–B4")
  tab.click("Lengthwise")
  move(tab, "Red trailer 1", square)
}

test "a shut-out that's no longer forced can only be made by hand, and then pays just the rival" {
  tab = open_saved(written_moves(game_f))
  try_trailer_of_f_at(tab, "B3")
  expect fleet(tab, "red").starts_with("B2–B5")
  expect as_before(tab) == "Blue has no old parking that's still open."
  move(tab, "Blue car 4", "A1")
  tab.reload()
  expect fleet(tab, "blue").contains("A1–A2") and scores(tab) == ["120", "0"]
}

test "neither the computer nor Play it out repeats a shut-out that's no longer forced" {
  set_time_limit(2m)
  is_played_out = each(true, false)
  tab = open_saved(written_moves(game_f), rival: if is_played_out { none } else { :captain })
  try_trailer_of_f_at(tab, "B3")
  if is_played_out {
    tab.click("Play it out")
    wait(1s)
    tab.type("Move", "4")
  } else {
    expect becomes_true(5s, () => heading(tab) == "Red to load")
  }

  expect on_deck(tab) == 4
    and caption(tab).starts_with("Blue")
    and not caption(tab).contains("A1–A2")
}

test "a shut-out that's still forced is offered, and pays both sides" {
  tab = open_saved(written_moves(game_f))
  try_trailer_of_f_at(tab, "B2")
  expect fleet(tab, "red").starts_with("B1–B4")
  park_as_before(tab, "B4 at A1–A2")
  expect scores(tab) == ["120", "120"]
}
