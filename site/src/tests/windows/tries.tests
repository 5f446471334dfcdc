// A try's controls, tables and mark fit the window.
import test_tabs { BrowserTab, css, wait }
import ../../rules/deck { Deck }
import ../../rules/samples { game_g, game_t, race_start, random_history, written_moves }
import ../helpers/opening { open_finished_try_of_s, open_saved, tries_of }
import ../helpers/readings { heading, listed_games }
import ../helpers/screens { is_on_screen, screens }

with test_tabs

// The first try is at an old parking that shuts vehicles out, and the rest are finished.
fn open_six_tries() -> BrowserTab {
  real = written_moves(game_t)
  open_saved(
    real,
    tries: tries_of(List.filled(1, real[..4]) + List.filled(5, written_moves(game_g))),
  )
}

fn is_in_panel(tab: BrowserTab, target: Str) -> Bool {
  panel = tab.bounding_box(css(".panel"))
  tab.bounding_boxes(target).all(box => is_on_screen(box, 320, 640) and box.y >= panel.y)
}

test "at 320 pixels, with six tries, the old parking, the list and the comparison can be used" {
  set_time_limit(2m)
  tab = open_six_tries()
  tab.resize(320, 640)
  expect is_in_panel(tab, css(".as-before > *, .try-bar > *"))
  tab.click("Park R5 at A1–A2 as before")
  wait(8s)
  expect heading(tab) == "Red to move"

  tab.click("All games")
  expect listed_games(tab).size == 7 and is_in_panel(tab, css(".game-list button"))
  tab.click("Go to Try 6")
  expect heading(tab) == "A draw, at 0 each" and is_in_panel(tab, css(".try-bar, .comparison"))
  tab.click("Earnings")
  expect tab.count(css(".earnings tbody tr")) == 10
  expect not tab.overflows_horizontally(css("html, .panel, .comparison, .earnings, td, th, li"))
  tab.click("Delete Try 6")
  expect heading(tab) == "Blue wins, 263 to 143" and listed_games(tab).size == 6
}

test "on any screen, nothing about tries is cut off at the side" {
  set_time_limit(3m)
  tab = open_six_tries()
  tab.click(each("Go to Try 1", "Go to Try 2", "Go to the real game"))
  for (width, height) in screens {
    tab.resize(width, height)
    boxes = tab.bounding_boxes(css("h2, h3, p, button"))
    expect boxes.all(box => box.x >= 0.0 and box.x + box.width <= F64(width))
    expect not tab.overflows_horizontally(css("html, .panel, .try-bar, .game-list li"))
  }
}

test "on any screen, each of a try's tables shows all of every cell, with no scrolling sideways" {
  set_time_limit(3m)
  moves = random_history(:puffin, 0).moves
  tab = open_saved(moves, tries: tries_of([moves]))
  tab.click(each("Parkings", "Earnings"))
  expect tab.count(css("tbody tr")) == 10

  // A test's browser has no scroll bar, which would leave 305 pixels of 320.
  for (width, height) in screens[..] + [(305, 640), (344, 640), (360, 640)] {
    tab.resize(width, height)
    expect not tab.overflows_horizontally(css("html, .panel, .data-table, td, th, th span"))
  }
}

test "on any screen and any ferry, a try's mark is in sight and covers no square" {
  set_time_limit(3m)
  ferry = each(Deck.all)
  history = random_history(ferry, 0)
  tab = open_saved(history.moves, ferry, tries: tries_of([history.moves[..race_start(history)]]))
  for (width, height) in screens {
    tab.resize(width, height)
    mark = tab.bounding_box(css(".try-mark"))
    expect is_on_screen(mark, width, height)
    expect tab.bounding_boxes(css(".signboard, .board [role=button]"))
      .all(box => not box.overlaps(mark))
  }
}

test "the way back to the real game fits a small phone" {
  set_time_limit(2m)
  tab = open_finished_try_of_s()
  tab.resize(320, 640)
  back = tab.bounding_box("Back to the real game")
  expect is_on_screen(back, 320, 640) and not back.overlaps(tab.bounding_box(css(".result h2")))
  expect not tab.overflows_horizontally(css("html, .panel, .result"))
}
