// A finished try beside the real game. The numbered cases are those of the ticket that added tries.
import test_tabs { css, wait }
import ./rules/samples { game_t, written_moves }
import ./tests/helpers/opening { open_page, open_saved }
import ./tests/helpers/readings { comparison, heading, try_mark }
import ./tests/helpers/steps { finish_a_try_of_t }

with test_tabs

test "case 2: every tab follows the try, and the real game is as it was" {
  set_time_limit(2m)
  tab = open_saved(written_moves(game_t))
  review = tab.texts(css(".result, .stepper, .lane, .banner"))
  finish_a_try_of_t(tab)
  tab.reload()
  other = open_page()
  for each_tab in [tab, other] {
    expect try_mark(each_tab) == "Try 1" and heading(each_tab) == "Blue wins, 274 to 171"
    each_tab.click("Earnings")
  }

  other.click("Go to the real game")
  wait(100ms)
  for each_tab in [tab, other] {
    expect try_mark(each_tab) == "" and heading(each_tab) == "Blue wins, 263 to 143"
    expect each_tab.is_visible("16 / 16") and each_tab.is_disabled("Undo")
    expect each_tab.texts(css(".result, .stepper, .lane, .banner")) == review
    expect comparison(each_tab) == []
  }

  tab.click("Delete Try 1")
  other.click("Undo")
  wait(100ms)
  expect heading(tab) == "Red to move"
}
