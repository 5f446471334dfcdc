// A finished try beside the real game.
import test_tabs { css }
import ../../rules/samples { game_t, written_moves }
import ../helpers/opening { open_saved }
import ../helpers/readings { comparison, heading }
import ../helpers/steps { finish_a_try_of_t }

with test_tabs

test "a try is compared with the real game, and has a review of its own" {
  set_time_limit(2m)
  tab = open_saved(written_moves(game_t))
  expect comparison(tab) == [] and not tab.is_visible("Earnings")
  finish_a_try_of_t(tab)
  expect heading(tab) == "Blue wins, 274 to 171"
  expect comparison(tab) == [
    "Red does 17 better than in the real game",
    "Real game: Blue wins, 263 to 143.",
    "This try: Blue wins, 274 to 171.",
    "The first difference is move 3: R1 G1–G4, where the real game had R1 B3–E3.",
  ]

  expect tab.count(css("button.delayed")) == 2
  for vehicle in ["Red van 2", "Red car 5"] {
    tab.click("{vehicle}, held up in round 1")
    expect tab.texts(css(".findings li")) == ["B4 was still there from its parking on move 4"]
  }

  // The comparison is of how the games ended, whatever moment is being viewed.
  tab.click("Earnings")
  expect comparison(tab)[0] == "Red does 17 better than in the real game"
  expect tab.texts(css(".earnings tbody tr")) == [
    "R1 60 80 +20", "R2 51 57 +6", "R3 0 0", "R4 0 0", "R5 32 34 +2",
    "B1 80 80", "B2 60 60", "B3 51 54 +3", "B4 32 40 +8", "B5 40 40",
  ]
}
