import test_tabs { BrowserTab, css }
import ./rules/samples { full_load, game_g, random_history, wall, written_moves }
import ./steps { is_on_screen, new_game, open_page, open_saved }

with test_tabs

test "on a phone, every square is on the screen, large enough, and clear of the signboard" {
  set_time_limit(2m)
  tab = open_page()
  tab.resize(390, 800)
  new_game(tab, [each("Puffin", "Selkie")])
  expect not tab.overflows_horizontally(css("html"))

  signboard = tab.bounding_box(css(".signboard"))
  for corner in ["A1", "H1", "A6", "H6"] {
    box = tab.bounding_box(corner)
    expect box.x >= 0.0 and box.x + box.width <= 390.0 and box.width >= 32.0
    expect not box.overlaps(signboard)
  }
}

test "on a phone, nothing in the table of parkings is cut off" {
  set_time_limit(2m)
  tab = open_saved(random_history(:puffin, 0).moves)
  tab.resize(each(360, 390), 800)
  tab.click("Parkings")
  expect tab.count(css("tbody tr")) == 10
  expect not tab.overflows_horizontally(css("html, td, th"))
}

test "at 320 pixels, the whole header is on the screen" {
  set_time_limit(2m)
  tab = open_saved(each([], written_moves(wall), written_moves(game_g)))
  tab.resize(320, 640)
  expect tab.bounding_boxes(css(".masthead > *")).all(box => is_on_screen(box, 320, 640))
  expect not tab.overflows_horizontally(css("html"))
}

// The narrowest and the widest of each of the page's three layouts.
const screens = [(320, 640), (896, 1200), (568, 320), (896, 414), (897, 600), (1920, 1080)]

fn open_at_each_stage() -> BrowserTab {
  open_saved(each([], written_moves(wall), full_load(), written_moves(game_g)))
}

test "on any screen and at any stage, no control or text is cut off at the side" {
  set_time_limit(3m)
  tab = open_at_each_stage()
  for (width, height) in screens {
    tab.resize(width, height)
    boxes = tab.bounding_boxes(css("h1, h2, p, button, input"))
    expect boxes.all(box => box.x >= 0.0 and box.x + box.width <= F64(width))
    expect not tab.overflows_horizontally(css("html, .masthead, .masthead > *, .panel"))
  }
}

test "on a small phone, the prompt's buttons can be seen when every place shuts something out" {
  set_time_limit(2m)
  tab = open_saved(written_moves(wall))
  tab.resize(320, 640)
  expect not tab.bounding_box("Hint").overlaps(tab.bounding_box(css(".scoreboard")))
}

test "on any screen and at any stage, each part of the panel has room for all that's in it" {
  set_time_limit(3m)
  tab = open_at_each_stage()
  for (width, height) in screens {
    tab.resize(width, height)

    // Pointing at a move adds a button, and may lengthen the advice.
    tab.press("h")
    for i, part in tab.bounding_boxes(css(".panel > *")) {
      contents = tab.bounding_boxes(css(".panel > :nth-child({i + 1}) :is(h2, p, button)"))
      expect contents.all(box => box.y + box.height <= part.y + part.height)
    }
  }
}
