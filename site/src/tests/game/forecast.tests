// Who blocks whom, the estimate, the search and hints.
import test_tabs { BrowserTab, css, wait }
import ../helpers/opening { open_duel, open_touch_screen }
import ../helpers/readings { advice, fleet, on_deck }
import ../helpers/steps { load_fully, move, race }

with test_tabs

fn forecast_rows(tab: BrowserTab) -> List<Text> { tab.texts(css(".sides li")) }

fn estimate(tab: BrowserTab) -> List<Text> { tab.texts(css(".balance strong")) }

test "the forecast follows the place that's pointed at, and drops it again" {
  tab = open_duel()
  expect forecast_rows(tab) == [] and estimate(tab) == ["level"]
  move(tab, "Red van 2", "E5")
  expect forecast_rows(tab) == ["R2 clear in 1 move"] and estimate(tab) == ["Red by 18"]
  expect tab.attribute(css(".bar .red"), "style").map(style => style.contains("60%")) == true

  // The trailer lies across both lanes to the ramp.
  tab.hover("F2")
  expect forecast_rows(tab) == ["R2 behind B1", "B1 clear in 2 moves"]
  expect advice(tab)
    == "Here it's 2 moves from the shore, with a clear way. It would block 1 vehicle."

  // Now it only covers the F lane, and the van can take the G lane.
  tab.hover("D2")
  expect forecast_rows(tab) == ["R2 clear in 1 move", "B1 clear in 1 move"]
  expect estimate(tab) == ["Blue by 6"]

  tab.hover("New game")
  expect forecast_rows(tab) == ["R2 clear in 1 move"]
}

test "pointing at a vehicle draws its way ashore, and marks who's in it" {
  tab = open_duel()
  load_fully(tab)
  expect forecast_rows(tab)[..5] == [
    "R1 behind B4",
    "R2 behind R1 R5 B1 B4",
    "R3 behind R2 R4 R5 B2 B5",
    "R4 clear in 1 move",
    "R5 behind R4 B5",
  ]

  tab.hover(each("H4", css(".sides .red li:last-child button")))
  expect tab.attribute(css(".way"), "d") == "M650 350L650 250L650 150L650 50L650 -50"
  expect tab.count(css(".needed")) == 4 and tab.count(css("[data-blocker]")) == 2
  expect tab.attribute(css(`[data-blocker="Blue car 5"] .clash`), "transform")
    == "translate(650 250)"
  expect tab.count(css(`[data-blocker="Red car 4"] .clash`)) == 2
}

test "the search says how far it has looked, and the exact result once it can see the end" {
  set_time_limit(2m)
  tab = open_duel()
  load_fully(tab)
  expect tab.texts(css(".balance p"))[0].contains(" turns ahead: ")

  // Only Blue's van is left. It needs two moves, and Red's skipped turn comes between them.
  race(tab, moves: 10)
  expect tab.texts(css(".balance p")) == ["Searched to the end, with best play: Red by 11"]
}

test "a hint points at a move without making it, and hints alone can play a whole game" {
  set_time_limit(2m)
  tab = open_duel()
  tab.click("Hint")
  expect fleet(tab, "red") == "quay, quay, quay, quay, quay"
    and tab.count(css(".ghost.vehicle")) == 1

  for _ in 0..80 {
    if not tab.is_visible("Hint") { break }
    tab.click("Hint")
    tab.click(css(".prompt .primary"))
    wait(2s)
  }

  expect tab.is_visible("Play again")
}

test "a row that was tapped doesn't keep its route on the deck for good" {
  set_time_limit(2m)
  tab = open_touch_screen()
  tab.tap("E5")
  tab.tap("E5")
  wait(5s)
  tab.tap(css(".sides .red button"))
  expect tab.attribute(css(".way"), "d") == "M650 450L650 350L650 250L650 150L650 50L650 -50"

  // This click moves no focus, as on a phone whose buttons never take it.
  tab.fire_event("A1", "click")
  wait(5s)
  expect on_deck(tab) == 4 and tab.count(css(".way")) == 0
}
