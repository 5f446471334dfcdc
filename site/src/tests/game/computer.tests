// Playing against the computer.
import test_tabs { becomes_true, css, wait }
import ../helpers/opening { open_page }
import ../helpers/readings { heading, on_deck }

with test_tabs

test "the computer answers a move, and its vehicles can't be moved for it" {
  tab = open_page()
  expect tab.texts(css(".dispatcher .badge")) == ["You", "Deckhand"]
  tab.click("Red car 4")
  tab.click("A2")
  expect becomes_true(2s, () => heading(tab) == "The deckhand is thinking…")
  expect tab.is_disabled("Blue car 4") and tab.is_disabled("Red car 5")
  tab.click("D5")
  expect on_deck(tab) == 1
  wait(3s)
  expect heading(tab) == "Red to load" and on_deck(tab) == 2
}
