import json
import test_tabs { BrowserTab, css, wait }
import ./rules/game { Move }
import ./rules/maneuver { Maneuver }
import ./rules/samples { full_load }
import ./steps { heading, move, open_page, scores }

with test_tabs

// The moves of `race` in steps.tests.
fn finished_game() -> List<Move> {
  full_load() + [
    :drive(8, Maneuver { steer: :straight }),
    :drive(3, Maneuver { steer: :straight }),
    :drive(9, Maneuver { in_reverse: true, steer: :right, after: 2 }),
    :drive(0, Maneuver { steer: :left }),
    :drive(5, Maneuver { steer: :left, after: 1 }),
    :drive(4, Maneuver { in_reverse: true, steer: :right, after: 3 }),
    :drive(7, Maneuver { steer: :left, after: 1 }),
    :drive(1, Maneuver { in_reverse: true, steer: :right, after: 3 }),
    :drive(6, Maneuver { in_reverse: true, steer: :right, after: 4 }),
    :drive(2, Maneuver { before: 2, steer: :left, after: 4 }),
    :drive(7, Maneuver { steer: :right }),
    :drive(7, Maneuver { steer: :left }),
  ]
}

fn open_review(moves: [Move]) -> BrowserTab {
  tab = open_page()
  tab.store(:local, "game", `{"setup":{},"moves":MOVES}`.replace("MOVES", json.encode(moves)))
  tab.reload()
  tab
}

fn on_deck(tab: BrowserTab) -> Int { tab.count(css("[data-vehicle]")) }

fn caption(tab: BrowserTab) -> Text { tab.texts(css(".caption")).join("") }

test "a finished game can be stepped through, and takes no moves meanwhile" {
  tab = open_review(finished_game())
  expect heading(tab) == "Red wins, 251 to 240" and tab.is_disabled("Next move")
  tab.click("Previous move")
  expect on_deck(tab) == 1 and caption(tab) == "Blue van 3 drove to E2–G2."

  tab.type("Move", "2")
  tab.click("D4")
  wait(2s)
  expect on_deck(tab) == 2 and tab.is_visible("2 / 22")
  tab.click("Next move")
  tab.click("Next move")
  wait(2s)
  expect on_deck(tab) == 4 and caption(tab) == "Blue car 5 parked at G3–H3."
}

test "the game can be taken up again from any moment" {
  tab = open_review(finished_game())
  tab.type("Move", "11")
  tab.click("Play from here")
  expect heading(tab) == "Red to move" and scores(tab) == ["0", "40"]
  move(tab, "Red trailer 1", "Ramp F")
  tab.reload()
  expect scores(tab) == ["80", "40"]
}

test "playing again from the middle of a review starts with an empty deck" {
  tab = open_review(finished_game())
  tab.type("Move", "11")
  tab.click("Next move")
  tab.click("Play again")
  wait(2s)
  expect heading(tab) == "Red to load" and on_deck(tab) == 0
}
