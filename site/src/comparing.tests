// A finished try beside the real game. The numbered cases are those of the ticket that added tries.
import test_tabs { css, wait }
import ./rules/samples { game_t, written_moves }
import ./tests/helpers/opening { open_page, open_saved }
import ./tests/helpers/readings { comparison, heading, listed_games, picked, try_mark }
import ./tests/helpers/steps { finish_a_try_of_t, move, try_another_place }

with test_tabs

test "case 1: a try is compared with the real game, and has a review of its own" {
  set_time_limit(2m)
  tab = open_saved(written_moves(game_t))
  expect comparison(tab) == [] and not tab.is_visible("Earnings")
  finish_a_try_of_t(tab)
  expect heading(tab) == "Blue wins, 274 to 171"
  expect comparison(tab) == [
    "Red does 17 better than in the real game",
    "Real game: Blue wins, 263 to 143.",
    "This try: Blue wins, 274 to 171.",
    "The first difference is move 3: R1 G1–G4, where the real game had R1 B3–E3.",
  ]

  expect tab.count(css("button.delayed")) == 2
  for vehicle in ["Red van 2", "Red car 5"] {
    tab.click("{vehicle}, held up in round 1")
    expect tab.texts(css(".findings li")) == ["B4 was still there from its parking on move 4"]
  }

  // The comparison is of how the games ended, whatever moment is being viewed.
  tab.click("Earnings")
  expect comparison(tab)[0] == "Red does 17 better than in the real game"
  expect tab.texts(css(".earnings tbody tr")) == [
    "R1 60 80 +20", "R2 51 57 +6", "R3 0 0", "R4 0 0", "R5 32 34 +2",
    "B1 80 80", "B2 60 60", "B3 51 54 +3", "B4 32 40 +8", "B5 40 40",
  ]
}

test "case 2: every tab follows the try, and the real game is as it was" {
  set_time_limit(2m)
  tab = open_saved(written_moves(game_t))
  review = tab.texts(css(".result, .stepper, .lane, .banner"))
  finish_a_try_of_t(tab)
  tab.reload()
  other = open_page()
  for each_tab in [tab, other] {
    expect try_mark(each_tab) == "Try 1" and heading(each_tab) == "Blue wins, 274 to 171"
    each_tab.click("Earnings")
  }

  other.click("Go to the real game")
  wait(100ms)
  for each_tab in [tab, other] {
    expect try_mark(each_tab) == "" and heading(each_tab) == "Blue wins, 263 to 143"
    expect each_tab.is_visible("16 / 16") and each_tab.is_disabled("Undo")
    expect each_tab.texts(css(".result, .stepper, .lane, .banner")) == review
    expect comparison(each_tab) == []
  }

  tab.click("Delete Try 1")
  other.click("Undo")
  wait(100ms)
  expect heading(tab) == "Red to move"
}

test "another place can be tried from a try's review, which leaves that try as it was" {
  set_time_limit(2m)
  tab = open_saved(written_moves(game_t))
  finish_a_try_of_t(tab)
  try_another_place(tab, "Blue car 4 at E1–F1")
  expect try_mark(tab) == "Try 2" and picked(tab) == "Blue car 4"
  move(tab, "Blue car 4", "H5")
  expect listed_games(tab) == [
    "Real game: Blue wins, 263 to 143",
    "Try 1: Blue wins, 274 to 171 R1 G1–G4 on move 3",
    "Try 2: unfinished R1 G1–G4 on move 3",
  ]
}
