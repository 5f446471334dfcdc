// What the Rules dialog says.
import test_tabs { css }
import ../helpers/opening { open_duel, open_saved }
import ../helpers/steps { press_each }

with test_tabs

test "the rules open and close, and the shortcuts rest meanwhile" {
  tab = open_duel()
  tab.click("Rules")
  expect tab.is_visible("If you can move, you must.")
  press_each(tab, "r escape")
  expect not tab.is_visible("If you can move, you must.") and tab.is_visible("Lengthwise")
}

test "the rules explain tries" {
  tab = open_duel()
  tab.click("Rules")
  expect tab.is_visible("3. Try another parking")
    and tab.has_text(css(".help"), "Up to 6 tries are saved")
}

test "the rules explain waits" {
  tab = open_duel()
  tab.click("Rules")
  expect tab.is_visible("Waits in the review")
    and tab.has_text(css(".help"), "count rounds, not waits")
}

test "the rules say what a forced shut-out pays" {
  tab = open_saved([])
  tab.click("Rules")
  expect tab.has_text(
    css(".help"),
    "each vehicle that's shut out earns its top fare, whoever owns it",
  )
}
