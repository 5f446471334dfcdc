// The New game dialog.
import test_tabs { css, wait }
import ../helpers/opening { open_page }
import ../helpers/readings { fleet, heading, on_deck }
import ../helpers/steps { move, new_game }

with test_tabs

test "the computer loads first when the person is Blue, on the ferry that was chosen" {
  tab = open_page()
  new_game(tab, ["Selkie", "Captain", "Blue, loading last"])
  wait(3s)
  expect heading(tab) == "Blue to load" and on_deck(tab) == 1
  expect tab.texts(css(".ship-name")) == ["SELKIE"]
  expect tab.texts(css(".dispatcher .badge")) == ["Captain", "You"]
}

test "a new game drops a move that's under way, and the computer's answer to it" {
  tab = open_page()
  tab.click("D3")
  wait(each(200ms, 1300ms, 1900ms))
  new_game(tab, [])
  wait(5s)
  expect heading(tab) == "Red to load" and on_deck(tab) == 0 and tab.count(css(".moving")) == 0
}

test "canceling the dialog leaves the game and its settings alone" {
  tab = open_page()
  move(tab, "Red van 2", "G5")
  tab.click("New game")
  tab.click("Fulmar")
  tab.click("Cancel")
  expect fleet(tab, "red") == "quay, F5–H5, quay, quay, quay"
  tab.click("New game")
  expect tab.attribute("Puffin", "aria-pressed") == "true"
}
