// A finished try leads back to the real game, and pressing there again loses nothing.
import test_tabs { css, wait }
import ../../rules/samples { game_f, game_g }
import ../helpers/opening { open_finished_try_of_f, open_finished_try_of_s, open_with_tries }
import ../helpers/readings { expect_f_is_kept, listed_games, try_mark }
import ../helpers/steps { hold, press_slowly, tap_at }

with test_tabs

const back = "Back to the real game"

test "a finished try has Back to the real game in place of Play again, and it keeps the try" {
  tab = open_finished_try_of_s()
  expect try_mark(tab) == "Try 1" and not tab.is_visible("Play again")
  tab.click(back)
  expect try_mark(tab) == "" and tab.is_visible("Play again")
  expect not tab.is_visible(back)
  tab.reload()
  expect try_mark(tab) == ""
  expect listed_games(tab)
    == ["Real game: Red wins, 270 to 66", "Try 1: Red wins, 270 to 66 No move differs"]
}

test "Back to the real game doesn't go on to press Play again, which takes its place" {
  set_time_limit(2m)
  tab = open_with_tries(game_g, 1)
  tab.resize(1280, 800)
  box = tab.bounding_box(back)
  match each("double click", "enter", "space") {
    "double click" => tab.double_click(back)
    key => {
      tab.focus(back)
      hold(tab, key)
    }
  }

  expect listed_games(tab).size == 2 and box.overlaps(tab.bounding_box("Play again"))
  expect tab.count(css("dialog")) == 0
}

test "slow taps where Back to the real game gives way to Play again discard nothing" {
  set_time_limit(2m)
  tab = open_finished_try_of_f()
  tab.resize(320, 640)
  first = tab.bounding_box(back)
  tab.click(back)
  second = tab.bounding_box("Play again")
  expect first.overlaps(second)
  (top, bottom) = (max(first.y, second.y), min(first.y + first.height, second.y + second.height))
  tab.click("Go to Try 1")
  wait(1s)

  for _ in 0..6 {
    tap_at(tab, second.x + second.width / 2.0, (top + bottom) / 2.0)
  }

  expect_f_is_kept(tab, 1)
}

test "however the panel is scrolled, slow taps on Back to the real game delete no try" {
  set_time_limit(3m)
  tab = open_with_tries(game_f, 6)
  (width, height) = each((320, 400), (568, 320))
  tab.resize(width, height)
  for scroll in [30.0, 45.0, 60.0] {
    tab.click("Go to Try 1")
    tab.scroll_by(css(".try-bar"), 0.0, scroll)
    wait(1s)
    box = tab.bounding_box(back)
    for _ in 0..4 {
      tap_at(tab, box.x + box.width - 20.0, box.y + box.height / 2.0)
    }

    tab.press("escape")
    expect listed_games(tab).size == 7
  }
}

test "slow presses of one key on Back to the real game discard nothing" {
  set_time_limit(2m)
  tab = open_finished_try_of_f()
  press_slowly(tab, back, each("enter", "space"))
  expect_f_is_kept(tab, 1)
}
