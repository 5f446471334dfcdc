// How a game ends, and what the page says of that.
import test_tabs { css }
import ../../rules/fleet as fleets { Player }
import ../../rules/samples { game_r, written_moves }
import ../helpers/opening { open_duel, open_saved }
import ../helpers/readings { fleet, heading }
import ../helpers/steps { load_fully, move, race }

with test_tabs

test "a whole game ends with the right scores" {
  set_time_limit(2m)
  tab = open_duel()
  load_fully(tab)
  race(tab, moves: 11)
  expect fleet(tab, "red") == "+76, +51, +48, +40, +36"
  expect fleet(tab, "blue") == "+72, +48, E2–G2, +40, +38"
  move(tab, "Blue van 3", "Ramp G")
  expect heading(tab) == "Red wins, 251 to 240"
}

test "against the computer, the cheer goes to whoever won" {
  (side, cheer) = each((Player.red, "You win!"), (Player.blue, "The bosun wins"))
  tab = open_saved(written_moves(game_r), rival: :bosun, side: side)
  expect tab.texts(css(".banner strong")) == [cheer]
}
