// Keeping tries, going from one game to another, and deleting a try.
import test_tabs { css, wait }
import ../../rules/samples { game_g, game_t, written_moves }
import ../helpers/opening { open_page, open_saved }
import ../helpers/readings { comparison, heading, listed_games, on_deck, try_mark }
import ../helpers/steps { new_game, play_from, try_the_last_move_of_t }

with test_tabs

const too_many = "At most 6 tries are kept. Delete one to start another."

test "six tries are kept at most, and a new game discards them" {
  set_time_limit(2m)
  tab = open_saved(written_moves(game_t))
  for _ in 0..6 { try_the_last_move_of_t(tab) }
  expect comparison(tab) == [
    "Neither side gained on the real game",
    "Real game: Blue wins, 263 to 143.",
    "This try: Blue wins, 263 to 143.",
    "No move differs.",
  ]

  six = listed_games(tab)
  expect six[6] == "Try 6: Blue wins, 263 to 143 No move differs"
  expect six.size == 7 and not tab.is_visible(too_many)

  play_from(tab, 15)
  expect tab.is_visible(too_many) and listed_games(tab) == six and try_mark(tab) == "Try 6"

  // Deleting another try leaves the review where it was.
  tab.click("Delete Try 3")
  expect listed_games(tab).size == 6 and tab.is_visible("15 / 16")
  try_the_last_move_of_t(tab)
  expect listed_games(tab) == six and try_mark(tab) == "Try 3"

  if each(true, false) {
    tab.click("Back to the real game")
    expect listed_games(tab) == six
    tab.click("Play again")
    tab.click("Discard")
  } else {
    new_game(tab, [])
  }

  tab.reload()
  expect heading(tab) == "Red to load" and listed_games(tab) == [] and try_mark(tab) == ""
}

test "deleting the try that's shown returns to the real game in every tab, even during a drive" {
  tab = open_saved(written_moves(game_t))
  other = open_page()
  play_from(tab, 2)
  wait(1s)
  other.click("G2")
  wait(200ms)
  expect heading(tab) == "Red trailer 1 is on its way"
  tab.click("Delete Try 1")
  wait(200ms)
  for each_tab in [tab, other] {
    expect heading(each_tab) == "Blue wins, 263 to 143" and each_tab.is_visible("16 / 16")
  }
}

test "the computer's answer stays in its own try, and waits there" {
  tab = open_saved(written_moves(game_g), rival: :deckhand)
  play_from(tab, 4)
  tab.click("Go to the real game")
  play_from(tab, 1)
  wait(each(0ms, 350ms))
  tab.click("Go to Try 1")
  wait(3s)
  expect heading(tab) == "Red to load" and on_deck(tab) == 4
  tab.click("Go to Try 2")
  expect on_deck(tab) == 1
  wait(3s)
  expect on_deck(tab) == 2 and tab.is_disabled("Undo")
}

test "what the review was looking into doesn't follow it to another game" {
  tab = open_saved(written_moves(game_t))
  try_the_last_move_of_t(tab)
  tab.click("See that parking")
  count = tab.value("Move")
  expect tab.count(css(".findings h3")) == 1
  tab.click("Go to the real game")
  tab.type("Move", count)
  expect tab.count(css(".findings h3")) == 0
}
