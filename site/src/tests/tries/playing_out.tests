// Play it out finishes a try.
import test_tabs { BrowserTab, css, wait }
import ../../engine/opponent { Skill }
import ../../rules/samples { game_g, game_w, written_moves }
import ../helpers/opening { open_page, open_saved }
import ../helpers/readings { comparison, heading, listed_games, signboard, try_mark }
import ../helpers/steps { new_game, play_from, play_it_out, try_another_place, try_trailer_of_g_at }

with test_tabs

fn parkings_in_order(tab: BrowserTab) -> List<Text> {
  tab.click("Parkings")
  tab.click(css(".parkings th:first-child button"))
  tab.texts(css(".parkings tbody td:nth-child(2)"))
}

test "both sides make their old parkings, and then race as the bosun would" {
  set_time_limit(2m)
  tab = open_saved(written_moves(game_g), rival: each(none, some(Skill.deckhand)))
  expect not tab.is_visible("Play it out")
  try_trailer_of_g_at(tab, "B6")
  play_it_out(tab)
  expect heading(tab) == "Blue wins, 182 to 176" and tab.is_visible("35 / 35")
  expect not tab.is_visible("Play it out")
  compared: List<Text> = [
    "Blue does 6 better than in the real game",
    "Real game: A draw, at 0 each.",
    "This try: Blue wins, 182 to 176.",
    "The first difference is move 5: R1 A6–D6, where the real game had R1 E1–H1.",
  ]
  expect comparison(tab) == compared

  play_from(tab, 10)
  play_it_out(tab)
  expect try_mark(tab) == "Try 2" and heading(tab) == "Blue wins, 182 to 176"
  expect comparison(tab) == compared

  tab.click("Delete Try 1")
  tab.reload()
  expect try_mark(tab) == "Try 2" and tab.is_visible("35 / 35")
  expect listed_games(tab)
    == ["Real game: A draw, at 0 each", "Try 2: Blue wins, 182 to 176 R1 A6–D6 on move 5"]
  expect parkings_in_order(tab)[4..]
    == ["R1 A6–D6", "B4 E6–F6", "R3 D1–D3", "B3 D5–F5", "R2 D4–F4", "B1 C2–C5"]
}

test "a try can be played out during a drive, and when a side has no old parking" {
  set_time_limit(2m)
  tab = open_saved(written_moves(game_g))
  try_another_place(tab, "Red trailer 1 at E1–H1")
  tab.click("C6")
  play_it_out(tab)
  expect tab.is_visible("Back to the real game") and tab.is_disabled("Next move")
  expect parkings_in_order(tab)[4..8] == ["R1 B6–E6", "B3 D5–F5", "R3 D1–D3", "B1 C2–C5"]
}

test "the page answers while a try is played out, and whatever leaves the try calls that off" {
  set_time_limit(2m)
  tab = open_saved(written_moves(game_g))
  other = open_page()
  try_trailer_of_g_at(tab, "B6")
  tab.click("Play it out")
  wait(5ms)
  expect heading(tab) == "Playing it out…" and tab.is_disabled("Blue car 4")

  (control, expected) = each(
    ("Undo", "Red to load"),
    ("Go to the real game", "A draw, at 0 each"),
    ("Delete Try 1", "A draw, at 0 each"),
    ("New game", "Red to load"),
  )
  presser = if each(true, false) { tab } else { other }
  if control == "New game" { new_game(presser, []) } else { presser.click(control) }
  wait(2s)
  expect heading(tab) == expected and heading(other) == expected
  expect listed_games(tab).all(line => not line.contains("wins"))
}

test "another tab's computer doesn't call off playing out, wherever its move falls" {
  set_time_limit(2m)
  tab = open_saved(written_moves(game_g), rival: :deckhand)
  other = open_page()
  play_from(tab, 5)
  wait(each(200ms, 290ms, 350ms))
  play_it_out(tab)
  expect tab.is_visible("Back to the real game") and heading(other) == heading(tab)
  expect other.value("Move") == tab.value("Move")
}

fn open_w_being_played_out() -> BrowserTab {
  tab = open_saved(written_moves(game_w))
  play_from(tab, 7)
  tab.click("Play it out")
  wait(5ms)
  expect heading(tab) == "Playing it out…"
  tab
}

test "with no move of yours to take back, Undo doesn't call off playing out" {
  set_time_limit(2m)
  tab = open_w_being_played_out()
  expect tab.is_disabled("Undo")
  tab.press("u")
  expect heading(tab) == "Playing it out…"
  wait(1s)
  expect heading(tab) == "Blue wins, 228 to 149" and tab.is_visible("26 / 26")
}

test "a reload calls off playing out, and keeps none of its moves" {
  set_time_limit(2m)
  tab = open_w_being_played_out()
  tab.reload()
  wait(1s)
  expect heading(tab) == "Red to move" and signboard(tab)[0] == "Round 1"
  expect listed_games(tab)[1..] == ["Try 1: unfinished No move differs yet"]
}
