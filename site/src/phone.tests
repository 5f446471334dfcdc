import test_tabs { BrowserTab, css, wait }
import ./rules/deck { Deck }
import ./rules/samples {
  full_load, game_g, game_t, game_w, race_start, random_history, wall, written_moves,
}
import ./tests/helpers/opening { open_page, open_saved, tries_of }
import ./tests/helpers/readings { findings, heading, is_on_screen, listed_games }
import ./tests/helpers/steps { new_game }

with test_tabs

test "on a phone, every square is on the screen, large enough, and clear of the signboard" {
  set_time_limit(2m)
  tab = open_page()
  tab.resize(390, 800)
  new_game(tab, [each("Puffin", "Selkie")])
  expect not tab.overflows_horizontally(css("html"))

  signboard = tab.bounding_box(css(".signboard"))
  for corner in ["A1", "H1", "A6", "H6"] {
    box = tab.bounding_box(corner)
    expect box.x >= 0.0 and box.x + box.width <= 390.0 and box.width >= 32.0
    expect not box.overlaps(signboard)
  }
}

test "on a phone, nothing in the table of parkings is cut off" {
  set_time_limit(2m)
  tab = open_saved(random_history(:puffin, 0).moves)
  tab.resize(each(360, 390), 800)
  tab.click("Parkings")
  expect tab.count(css("tbody tr")) == 10
  expect not tab.overflows_horizontally(css("html, td, th"))
}

test "on the narrowest phones, a parking's whole place shows, and either end opens its story" {
  set_time_limit(2m)
  tab = open_saved(written_moves(game_w))
  tab.resize(each(320, 344), 640)
  tab.click("Parkings")
  expect tab.texts(css("tbody tr:first-child td")) == ["1", "R5 F2–G2", "9", "14"]
  expect tab.count(css("tbody tr")) == 7
  expect not tab.overflows_horizontally(css("html, .panel, .parkings, td, th"))

  link = "Red car 5 at F2–G2"
  tab.hover(link)
  box = tab.bounding_box(link)
  tab.finger_down(link, each(2.0, box.width - 2.0), box.height / 2.0)
  tab.finger_up()
  wait(2s)
  expect findings(tab)[0] == "On move 1, Red car 5 parked at F2–G2"
}

test "at 320 pixels, the whole header is on the screen" {
  set_time_limit(2m)
  tab = open_saved(each([], written_moves(wall), written_moves(game_g)))
  tab.resize(320, 640)
  expect tab.bounding_boxes(css(".masthead > *")).all(box => is_on_screen(box, 320, 640))
  expect not tab.overflows_horizontally(css("html"))
}

// The narrowest and the widest of each of the page's four layouts.
const screens = [
  (320, 256), (538, 399), (320, 640), (896, 1200), (568, 320), (896, 414), (897, 600), (1920, 1080),
]

fn open_at_each_stage() -> BrowserTab {
  open_saved(each([], written_moves(wall), full_load(), written_moves(game_g)))
}

test "on any screen and at any stage, no control or text is cut off at the side" {
  set_time_limit(3m)
  tab = open_at_each_stage()
  for (width, height) in screens {
    tab.resize(width, height)
    boxes = tab.bounding_boxes(css("h1, h2, p, button, input"))
    expect boxes.all(box => box.x >= 0.0 and box.x + box.width <= F64(width))
    expect not tab.overflows_horizontally(css("html, .masthead, .masthead > *, .panel"))
  }
}

test "on any screen, each of a try's tables shows all of every cell, with no scrolling sideways" {
  set_time_limit(3m)
  moves = random_history(:puffin, 0).moves
  tab = open_saved(moves, tries: tries_of([moves]))
  tab.click(each("Parkings", "Earnings"))
  expect tab.count(css("tbody tr")) == 10

  // A test's browser has no scroll bar, which would leave 305 pixels of 320.
  for (width, height) in screens[..] + [(305, 640), (344, 640), (360, 640)] {
    tab.resize(width, height)
    expect not tab.overflows_horizontally(css("html, .panel, .data-table, td, th, th span"))
  }
}

test "on a small phone, the prompt's buttons can be seen when every place shuts something out" {
  set_time_limit(2m)
  tab = open_saved(written_moves(wall))
  tab.resize(320, 640)
  expect not tab.bounding_box("Hint").overlaps(tab.bounding_box(css(".scoreboard")))
}

test "on any screen and at any stage, each part of the panel has room for all that's in it" {
  set_time_limit(3m)
  tab = open_at_each_stage()
  for (width, height) in screens {
    tab.resize(width, height)

    // Pointing at a move adds a button, and may lengthen the advice.
    tab.press("h")
    for i, part in tab.bounding_boxes(css(".panel > *")) {
      contents = tab.bounding_boxes(css(".panel > :nth-child({i + 1}) :is(h2, p, button)"))
      expect contents.all(box => box.y + box.height <= part.y + part.height)
    }
  }
}

// The first try is at an old parking that shuts vehicles out, and the rest are finished.
fn open_six_tries() -> BrowserTab {
  real = written_moves(game_t)
  open_saved(
    real,
    tries: tries_of(List.filled(1, real[..4]) + List.filled(5, written_moves(game_g))),
  )
}

fn is_in_panel(tab: BrowserTab, target: Str) -> Bool {
  panel = tab.bounding_box(css(".panel"))
  tab.bounding_boxes(target).all(box => is_on_screen(box, 320, 640) and box.y >= panel.y)
}

test "at 320 pixels, with six tries, the old parking, the list and the comparison can be used" {
  set_time_limit(2m)
  tab = open_six_tries()
  tab.resize(320, 640)
  expect is_in_panel(tab, css(".as-before > *, .try-bar > *"))
  tab.click("Park R5 at A1–A2 as before")
  wait(8s)
  expect heading(tab) == "Red to move"

  tab.click("All games")
  expect listed_games(tab).size == 7 and is_in_panel(tab, css(".game-list button"))
  tab.click("Go to Try 6")
  expect heading(tab) == "A draw, at 0 each" and is_in_panel(tab, css(".try-bar, .comparison"))
  tab.click("Earnings")
  expect tab.count(css(".earnings tbody tr")) == 10
  expect not tab.overflows_horizontally(css("html, .panel, .comparison, .earnings, td, th, li"))
  tab.click("Delete Try 6")
  expect heading(tab) == "Blue wins, 263 to 143" and listed_games(tab).size == 6
}

test "on any screen, nothing about tries is cut off at the side" {
  set_time_limit(3m)
  tab = open_six_tries()
  tab.click(each("Go to Try 1", "Go to Try 2", "Go to the real game"))
  for (width, height) in screens {
    tab.resize(width, height)
    boxes = tab.bounding_boxes(css("h2, h3, p, button"))
    expect boxes.all(box => box.x >= 0.0 and box.x + box.width <= F64(width))
    expect not tab.overflows_horizontally(css("html, .panel, .try-bar, .game-list li"))
  }
}

test "on any screen and any ferry, a try's mark is in sight and covers no square" {
  set_time_limit(3m)
  ferry = each(Deck.all)
  history = random_history(ferry, 0)
  tab = open_saved(history.moves, ferry, tries: tries_of([history.moves[..race_start(history)]]))
  for (width, height) in screens {
    tab.resize(width, height)
    mark = tab.bounding_box(css(".try-mark"))
    expect is_on_screen(mark, width, height)
    expect tab.bounding_boxes(css(".signboard, .board [role=button]"))
      .all(box => not box.overlaps(mark))
  }
}
