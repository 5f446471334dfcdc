// The review's chart, tables and most awkward parking fit the window.
import test_tabs { css, wait }
import ../../rules/samples { game_g, game_w, random_history, written_moves }
import ../helpers/opening { open_saved }
import ../helpers/readings { findings, picked_bar }
import ../helpers/screens { is_on_screen }

with test_tabs

fn is_near(a: F64, b: F64) -> Bool { (a - b).abs() < 0.5 }

test "on a small phone, a bar lies under its rounds, and is picked at either end" {
  set_time_limit(2m)
  tab = open_saved(written_moves(game_w))
  tab.resize(320, 640)
  rounds = tab.bounding_boxes(css(".rounds span"))
  cells = tab.bounding_boxes(css(`[data-lane="Red van 2"] .cell`))
  expect cells.size == 7
  for i, (first, last) in [(1, 8), (9, 9), (10, 10), (11, 11), (12, 12), (13, 13), (14, 14)] {
    expect is_near(cells[i].x, rounds[first].x)
    expect is_near(cells[i].x + cells[i].width, rounds[last].x + rounds[last].width)
  }

  expect not tab.overflows_horizontally(css("html, .panel, .timeline"))
  bar = "Red van 2, held up in rounds 1–8"
  tab.point_at(bar, each(2.0, cells[0].width - 2.0), 10.0)
  tab.pointer_down()
  tab.pointer_up()
  expect picked_bar(tab) == bar and tab.is_visible("7 / 39")
}

test "on a phone, nothing in the table of parkings is cut off" {
  set_time_limit(2m)
  tab = open_saved(random_history(:puffin, 0).moves)
  tab.resize(each(360, 390), 800)
  tab.click("Parkings")
  expect tab.count(css("tbody tr")) == 10
  expect not tab.overflows_horizontally(css("html, td, th"))
}

test "on the narrowest phones, a parking's whole place shows, and either end opens its story" {
  set_time_limit(2m)
  tab = open_saved(written_moves(game_w))
  tab.resize(each(320, 344), 640)
  tab.click("Parkings")
  expect tab.texts(css("tbody tr:first-child td")) == ["1", "R5 F2–G2", "9", "14"]
  expect tab.count(css("tbody tr")) == 7
  expect not tab.overflows_horizontally(css("html, .panel, .parkings, td, th"))

  link = "Red car 5 at F2–G2"
  tab.hover(link)
  box = tab.bounding_box(link)
  tab.finger_down(link, each(2.0, box.width - 2.0), box.height / 2.0)
  tab.finger_up()
  wait(2s)
  expect findings(tab)[0] == "On move 1, Red car 5 parked at F2–G2"
}

test "on any screen, a gridlock's most awkward parking is in sight, and so is each stuck vehicle" {
  set_time_limit(2m)
  tab = open_saved(written_moves(game_g))
  sentence = "The most awkward parking was Red trailer 1 at E1–H1. It held Blue up 25 times."
  for (width, height) in [(1280, 800), (800, 390), (390, 800), (320, 640)] {
    tab.resize(width, height)
    stuck = tab.bounding_boxes(css("[data-vehicle]"))
    naming = [tab.bounding_box(css("p", text: sentence)), tab.bounding_box("See that parking")]
    expect stuck.size == 10 and stuck.all(box => naming.all(it => not it.overlaps(box)))
    expect (stuck + naming).all(box => is_on_screen(box, width, height))
  }
}
