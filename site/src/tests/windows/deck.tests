// The deck can be seen and played on, in any window of at least 320 by 256.
import test_tabs { BrowserTab, css }
import ../../rules/deck { Deck }
import ../../rules/samples { game_f, race_start, random_ending, written_moves }
import ../helpers/opening { open_duel, open_page, open_saved, tries_of }
import ../helpers/readings { findings, heading, story }
import ../helpers/steps { move, new_game }

with test_tabs

fn expect_playable(tab: BrowserTab) {
  stage = tab.bounding_box(css(".stage"))
  for square in tab.bounding_boxes(css(".board [role=button]")) {
    expect square.width >= 16.0
    expect stage.x <= square.x <= stage.x + stage.width - square.width
    expect stage.y <= square.y <= stage.y + stage.height - square.height
  }

  expect not tab.overflows_horizontally(css("html, .masthead, .panel"))
}

test "in a small window that's wider than it's tall, game F can be played and reviewed" {
  set_time_limit(3m)
  tab = open_duel()
  (width, height) = each((360, 340), (412, 380), (480, 320), (320, 256))
  tab.resize(width, height)
  tab.click("Lengthwise")
  for (vehicle, square) in [
    ("Red car 4", "A5"), ("Blue trailer 1", "G2"), ("Red trailer 1", "B2"), ("Blue car 4", "A1"),
    ("Red car 5", "A3"), ("Red trailer 1", "F1"), ("Blue trailer 1", "Ramp G"),
    ("Red trailer 1", "Ramp G"), ("Blue car 4", "F1"), ("Red car 5", "F2"),
    ("Blue car 4", "Ramp F"), ("Red car 5", "Ramp F"), ("Red car 4", "F1"), ("Red car 4", "Ramp F"),
  ] {
    expect_playable(tab)
    move(tab, vehicle, square)
  }

  expect heading(tab) == "Blue wins, 276 to 260"
  tab.click("Red car 5, held up in round 1")
  expect findings(tab)[0] == "In round 1, Red car 5 was held up by"
  expect story(tab, "Red trailer 1 at B1–B4").size > 0
  expect_playable(tab)
  tab.click("Try another place")
  expect heading(tab) == "Red to load"
}

// A window's width and height, a square's width in it, and whether the panel is below the deck.
const measurements = [
  (320, 256, 20.9, true), (320, 320, 16.0, true), (320, 640, 28.5, true), (538, 399, 26.0, true),
  (539, 256, 16.0, false), (896, 414, 44.3, false), (897, 600, 38.0, false),
]

test "each layout gives the squares their size, and puts the panel below or beside the deck" {
  set_time_limit(2m)
  tab = open_saved(written_moves(game_f)[..3])
  for (width, height, square, is_below) in measurements {
    tab.resize(width, height)
    expect (tab.bounding_box("D3").width - square).abs() <= 0.1
    (stage, panel) = (tab.bounding_box(css(".stage")), tab.bounding_box(css(".panel")))
    expect (panel.y >= stage.y + stage.height) == is_below
    expect (panel.x >= stage.x + stage.width) == not is_below
  }
}

// Each side of every width and height at which the layout changes, and some between.
const widths = [320, 400, 538, 539, 690, 896, 897]
const heights = [256, 320, 399, 400, 538, 897]

// A try has the most on its deck and in its panel.
fn open_a_try_at_each_stage(ferry: Deck) -> BrowserTab {
  history = random_ending(ferry, false)
  tried = history.moves[..each(0, race_start(history), history.moves.size)]
  open_saved(history.moves, ferry, tries: tries_of([tried]))
}

test "in any window, on each ferry and at each stage, the squares are large enough and in view" {
  set_time_limit(3m)
  tab = open_a_try_at_each_stage(each(Deck.all))
  for width in widths {
    for height in heights {
      tab.resize(width, height)
      expect_playable(tab)
    }
  }
}

test "on a phone, every square is on the screen, large enough, and clear of the signboard" {
  set_time_limit(2m)
  tab = open_page()
  tab.resize(390, 800)
  new_game(tab, [each("Puffin", "Selkie")])
  expect not tab.overflows_horizontally(css("html"))

  sign = tab.bounding_box(css(".signboard"))
  for corner in ["A1", "H1", "A6", "H6"] {
    box = tab.bounding_box(corner)
    expect box.x >= 0.0 and box.x + box.width <= 390.0 and box.width >= 32.0
    expect not box.overlaps(sign)
  }
}

test "a notice over the deck never takes a press from the square under it" {
  set_time_limit(2m)
  tab = open_duel()
  new_game(tab, ["Selkie"])
  tab.resize(690, 256)
  expect tab.bounding_box(css(".signboard")).overlaps(tab.bounding_box("A1"))
  tab.finger_down("A1", 8.0, 5.0)
  tab.finger_up()
  expect tab.is_visible("Park at A1–D1")
}
