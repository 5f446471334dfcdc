// The page can be played in any window of at least 320 by 256.
import test_tabs { BrowserTab, css }
import ./steps { findings, heading, move, open_duel, story }

with test_tabs

fn expect_playable(tab: BrowserTab) {
  expect tab.bounding_boxes(css(".board [role=button]")).all(square => square.width >= 16.0)
  expect not tab.overflows_horizontally(css("html, .masthead, .panel"))
}

test "in a small window that's wider than it's tall, game F can be played and reviewed" {
  set_time_limit(3m)
  tab = open_duel()
  (width, height) = each((360, 340), (412, 380), (480, 320), (320, 256))
  tab.resize(width, height)
  tab.click("Lengthwise")
  for (vehicle, square) in [
    ("Red car 4", "A5"), ("Blue trailer 1", "G2"), ("Red trailer 1", "B2"), ("Blue car 4", "A1"),
    ("Red car 5", "A3"), ("Red trailer 1", "F1"), ("Blue trailer 1", "Ramp G"),
    ("Red trailer 1", "Ramp G"), ("Blue car 4", "F1"), ("Red car 5", "F2"),
    ("Blue car 4", "Ramp F"), ("Red car 5", "Ramp F"), ("Red car 4", "F1"), ("Red car 4", "Ramp F"),
  ] {
    expect_playable(tab)
    move(tab, vehicle, square)
  }

  expect heading(tab) == "Blue wins, 276 to 260"
  tab.click("Red car 5, held up in round 1")
  expect findings(tab)[0] == "In round 1, Red car 5 was held up by"
  expect story(tab, "Red trailer 1 at B1–B4").size > 0
  expect_playable(tab)
  tab.click("Try another place")
  expect heading(tab) == "Red to load"
}
