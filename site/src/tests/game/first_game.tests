// The game that README.md takes a newcomer through.
import test_tabs { css }
import ../helpers/opening { open_page }
import ../helpers/readings { caption, findings, heading, is_marked }
import ../helpers/steps { move, new_game }

with test_tabs

test "README.md's first game runs exactly as shown" {
  set_time_limit(2m)
  tab = open_page()
  new_game(tab, ["Puffin", "A friend"])
  tab.click("Lengthwise")
  expect tab.is_visible("Crosswise")

  move(tab, "Red car 4", "F4")
  expect caption(tab) == "Red car 4 parked at F4–F5."
  move(tab, "Blue car 4", "F1")
  expect caption(tab) == "Blue car 4 parked at F1–F2."
  move(tab, "Red trailer 1", "A3")
  expect caption(tab) == "Red trailer 1 parked at A2–A5."
  expect tab.is_visible("Red shut out 7 vehicles, which pays Blue 240.")
  expect heading(tab) == "Red to move"

  move(tab, "Red trailer 1", "E2")
  expect caption(tab) == "Red trailer 1 reversed to B2–E2."
  for (vehicle, fare) in [("Blue car 4", 40), ("Red trailer 1", 76), ("Red car 4", 36)] {
    move(tab, vehicle, "Ramp F")
    expect caption(tab) == "{vehicle} went ashore for {fare}."
  }

  expect heading(tab) == "Blue wins, 280 to 112" and tab.count(css(".timeline button")) == 1
  tab.click("Red car 4, held up in round 1")
  expect is_marked(tab, "Blue car 4")
  expect findings(tab)
    == ["In round 1, Red car 4 was held up by", "B4 was still there from its parking on move 2"]
}
