// Play again starts a new game, and asks before it discards a try.
import test_tabs { BrowserTab, css, wait }
import ../../rules/samples { game_f, game_r, random_history, written_moves }
import ../helpers/opening { open_finished_try_of_f, open_page, open_saved, open_with_tries }
import ../helpers/readings { empty_fleet, expect_f_is_kept, fleet, heading, listed_games, on_deck }
import ../helpers/steps { move, new_game, play_from, press_slowly, tap_at }

with test_tabs

test "Play again keeps the ferry, the rival and the person's side" {
  tab = open_saved(random_history(:selkie, 0).moves, :selkie, rival: :bosun, side: :blue)
  tab.click("Play again")
  expect heading(tab) == "The bosun is thinking…" and on_deck(tab) == 0
  wait(3s)
  expect tab.texts(css(".ship-name")) == ["SELKIE"]
  expect tab.texts(css(".dispatcher .badge")) == ["Bosun", "You"]
  expect heading(tab) == "Blue to load" and on_deck(tab) == 1
  expect fleet(tab, "red") != empty_fleet and fleet(tab, "blue") == empty_fleet
}

test "playing again from the middle of a review starts with an empty deck" {
  tab = open_saved(written_moves(game_r))
  tab.type("Move", "11")
  tab.click("Next move")
  tab.click("Play again")
  wait(2s)
  expect heading(tab) == "Red to load" and on_deck(tab) == 0
}

fn open_f_with_tries(count: Size) -> BrowserTab {
  tab = open_with_tries(game_f, count)
  tab.click("Back to the real game")
  wait(1s)
  tab
}

// A finger may land a little to either side of where it did before.
const slip = 12.0

test "in any window, however it's scrolled, taps on any part of Play again discard nothing" {
  set_time_limit(3m)
  tab = open_f_with_tries(2)
  (width, height) =
    each((320, 256), (320, 320), (320, 400), (320, 640), (412, 380), (568, 320), (1280, 800))
  tab.resize(width, height)
  for scroll in [0.0, 30.0] {
    for across in [0.0, 0.5, 1.0] {
      tab.hover("Play again")
      tab.scroll_by("Play again", 0.0, scroll)
      wait(1s)
      box = tab.bounding_box("Play again")
      (x, y) = (box.x + 2.0 + across * (box.width - 4.0), box.y + box.height - 2.0)
      for aside in [0.0, -slip, 0.0, slip] { tap_at(tab, x + aside, y) }
      tab.press("escape")
      expect listed_games(tab).size == 3
    }
  }
}

fn question(tab: BrowserTab) -> Text { tab.texts(css("dialog h2")).join("") }

test "Play again says how many tries would go, and Cancel or Escape keeps them" {
  (count, asked) =
    each((1, "Discard 1 try and play again?"), (2, "Discard 2 tries and play again?"))
  tab = open_f_with_tries(count)
  tab.click("Play again")
  expect question(tab) == asked
  if each(true, false) { tab.click("Cancel") } else { tab.press("escape") }
  expect question(tab) == "" and tab.is_focused("Play again")
  expect_f_is_kept(tab, count)
}

test "choosing to discard the tries starts a new game, and with no tries there's no question" {
  tab = open_f_with_tries(2)
  if each(true, false) {
    tab.click("Play again")
    tab.click("Discard")
  } else {
    for name in ["Try 1", "Try 2"] { tab.click("Delete {name}") }
    tab.click("Play again")
  }

  expect question(tab) == "" and heading(tab) == "Red to load"
  tab.reload()
  expect heading(tab) == "Red to load" and listed_games(tab) == []
}

test "the question goes if another tab starts a new game, and that game stays" {
  tab = open_f_with_tries(2)
  other = open_page()
  tab.click("Play again")
  new_game(other, ["Selkie"])
  move(other, "Red car 4", "D3")
  expect question(tab) == ""
  tab.reload()
  expect heading(tab) == "Blue to load" and tab.is_visible("SELKIE")
}

test "the question goes if another tab adds a try, and counts that one when it's asked again" {
  tab = open_f_with_tries(2)
  other = open_page()
  tab.click("Play again")
  play_from(other, 13)
  other.click("Go to the real game")
  wait(1s)
  expect question(tab) == ""
  tab.click("Play again")
  expect question(tab) == "Discard 3 tries and play again?"
}

test "slow presses of one key on Play again discard nothing" {
  set_time_limit(2m)
  tab = open_finished_try_of_f()
  tab.click("Back to the real game")
  press_slowly(tab, "Play again", each("enter", "space"))
  expect_f_is_kept(tab, 1)
}
