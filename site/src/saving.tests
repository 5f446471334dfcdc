import test_tabs { wait }
import ./tests/helpers/opening { open_duel, open_page }
import ./tests/helpers/readings { empty_fleet, fleet, heading }
import ./tests/helpers/steps { move, new_game }

with test_tabs

test "undo takes back one move between friends, even while it's being driven" {
  tab = open_duel()
  expect tab.is_disabled("Undo")
  move(tab, "Red van 2", "G5")
  tab.click("D3")
  tab.click("Undo")
  wait(2s)
  expect heading(tab) == "Blue to load" and fleet(tab, "blue") == empty_fleet
  tab.reload()
  expect fleet(tab, "red") == "quay, F5–H5, quay, quay, quay" and fleet(tab, "blue") == empty_fleet
}

test "undo takes back the computer's answer too, but not its opening move" {
  tab = open_page()
  new_game(tab, ["Blue, loading last"])
  wait(3s)
  opening = fleet(tab, "red")
  expect tab.is_disabled("Undo")
  move(tab, "Blue car 4", "A1")
  wait(3s)
  expect fleet(tab, "red") != opening
  tab.click("Undo")
  wait(3s)
  expect fleet(tab, "red") == opening and fleet(tab, "blue") == empty_fleet
}
