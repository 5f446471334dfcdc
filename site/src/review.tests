import test_tabs { css, wait }
import ./rules/fleet { Player }
import ./rules/samples { game_r, written_moves }
import ./tests/helpers/opening { open_saved }
import ./tests/helpers/readings { heading, on_deck }

with test_tabs

test "playing again from the middle of a review starts with an empty deck" {
  tab = open_saved(written_moves(game_r))
  tab.type("Move", "11")
  tab.click("Next move")
  tab.click("Play again")
  wait(2s)
  expect heading(tab) == "Red to load" and on_deck(tab) == 0
}

test "against the computer, the cheer goes to whoever won" {
  (side, cheer) = each((Player.red, "You win!"), (Player.blue, "The bosun wins"))
  tab = open_saved(written_moves(game_r), rival: :bosun, side: side)
  expect tab.texts(css(".banner strong")) == [cheer]
}
