// How a game ends, and what the page says of that.
import test_tabs { css }
import ../../rules/fleet as fleets { Player }
import ../../rules/samples { game_r, written_moves }
import ../helpers/opening { open_duel, open_saved }
import ../helpers/readings { banner_naming, caption, fleet, heading, signboard }
import ../helpers/steps { load_fully, move, race }

with test_tabs

test "a whole game ends with the right scores" {
  set_time_limit(2m)
  tab = open_duel()
  load_fully(tab)
  race(tab, moves: 11)
  expect fleet(tab, "red") == "+76, +51, +48, +40, +36"
  expect fleet(tab, "blue") == "+72, +48, E2–G2, +40, +38"
  move(tab, "Blue van 3", "Ramp G")
  expect heading(tab) == "Red wins, 251 to 240"
}

test "against the computer, the cheer goes to whoever won" {
  (side, cheer) = each((Player.red, "You win!"), (Player.blue, "The bosun wins"))
  tab = open_saved(written_moves(game_r), rival: :bosun, side: side)
  expect tab.texts(css(".banner strong")) == [cheer]
}

test "a game can end with one vehicle ever aboard, and then nobody was held up" {
  tab = open_duel()
  tab.click("Lengthwise")
  move(tab, "Red trailer 1", "A3")
  expect fleet(tab, "red") == "A2–A5, out +0, out +0, out +0, out +0"
  expect fleet(tab, "blue") == "out +80, out +60, out +60, out +40, out +40"

  move(tab, "Red trailer 1", "E2")
  expect caption(tab).ends_with("to B2–E2.")
  move(tab, "Red trailer 1", "Ramp F")
  expect heading(tab) == "Blue wins, 280 to 76" and signboard(tab) == ["Deck clear"]
  expect tab.is_visible("Nobody was held up in this race.")
  expect banner_naming(tab) == [] and not tab.screen().contains("awkward")
}

test "a draw is called even, and still has a most awkward parking" {
  moves = "R4 A1–A2, B5 H2–H3, R1 B3–B6, B3 A4–A6, B5 E1–F1, R4 E2–F2, B5 ashore, R1 D1–G1, "
    + "B3 F3–H3, R1 ashore, B3 E3–G3, R4 ashore, B3 ashore"
  tab = open_saved(written_moves(moves))
  expect heading(tab) == "A draw, at 266 each"
  expect tab.texts(css(".banner strong, .banner p")) == [
    "Honors even",
    "The most awkward parking was Red trailer 1 at B3–B6. It held Blue up 1 time.",
  ]
}
