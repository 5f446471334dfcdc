import test_tabs { css, wait }
import ./rules/fleet { Player }
import ./rules/samples { game_r, written_moves }
import ./tests/helpers/opening { open_saved }
import ./tests/helpers/readings { findings, heading, on_deck }

with test_tabs

test "playing again from the middle of a review starts with an empty deck" {
  tab = open_saved(written_moves(game_r))
  tab.type("Move", "11")
  tab.click("Next move")
  tab.click("Play again")
  wait(2s)
  expect heading(tab) == "Red to load" and on_deck(tab) == 0
}

test "against the computer, the cheer goes to whoever won" {
  (side, cheer) = each((Player.red, "You win!"), (Player.blue, "The bosun wins"))
  tab = open_saved(written_moves(game_r), rival: :bosun, side: side)
  expect tab.texts(css(".banner strong")) == [cheer]
}

test "the arrow keys go through the waits" {
  tab = open_saved(written_moves(game_r))
  tab.click("Red van 2, held up in round 3")
  tab.press("right")
  expect findings(tab)[0] == "In round 1, Red van 3 was held up by"
  tab.press("left")
  tab.press("left")
  expect tab.is_focused("Red van 2, held up in rounds 1–2")
  expect tab.count(css(`.timeline button[tabindex="0"]`)) == 1
}

test "on the deck, the arrow keys point at a vehicle to show its way ashore" {
  tab = open_saved(written_moves(game_r))
  tab.type("Move", "10")
  tab.focus("D3")
  for key in ["right", "right", "right", "right", "down"] { tab.press(key) }
  expect tab.is_focused("G4") and tab.value("Move") == "10"
  expect tab.attribute(css(".way"), "d") == "M650 350L650 250L650 150L650 50L650 -50"
}
