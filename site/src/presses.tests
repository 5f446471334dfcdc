// One press of a key or a button makes one move, or takes back one.
import test_tabs { css, wait }
import ./rules/samples { full_load, random_history }
import ./steps { heading, open_saved, scores }

with test_tabs

test "holding U takes back one move, and not the whole game" {
  tab = open_saved(random_history(:puffin, 1).moves)
  tab.key_down("u")
  for _ in 0..45 { tab.key_repeat("u") }
  tab.key_up("u")
  expect heading(tab) == "Blue to move" and tab.count(css("[data-vehicle]")) == 1
}

test "a double click on the ramp doesn't drive the rival's vehicle ashore too" {
  set_time_limit(2m)
  tab = open_saved(full_load())
  tab.set_reduced_motion(true)
  tab.click("Blue car 4")
  tab.double_click("Ramp F")
  wait(2s)
  expect scores(tab) == ["0", "40"]
}
