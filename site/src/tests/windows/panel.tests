// The header, the panel and the dialogs fit the window.
import test_tabs { BrowserTab, css }
import ../../rules/samples { full_load, game_g, wall, written_moves }
import ../helpers/opening { open_duel, open_saved }
import ../helpers/screens { is_on_screen, screens }

with test_tabs

test "at 320 pixels, the whole header is on the screen" {
  set_time_limit(2m)
  tab = open_saved(each([], written_moves(wall), written_moves(game_g)))
  tab.resize(320, 640)
  expect tab.bounding_boxes(css(".masthead > *")).all(box => is_on_screen(box, 320, 640))
  expect not tab.overflows_horizontally(css("html"))
}

fn open_at_each_stage() -> BrowserTab {
  open_saved(each([], written_moves(wall), full_load(), written_moves(game_g)))
}

test "on any screen and at any stage, no control or text is cut off at the side" {
  set_time_limit(3m)
  tab = open_at_each_stage()
  for (width, height) in screens {
    tab.resize(width, height)
    boxes = tab.bounding_boxes(css("h1, h2, p, button, input"))
    expect boxes.all(box => box.x >= 0.0 and box.x + box.width <= F64(width))
    expect not tab.overflows_horizontally(css("html, .masthead, .masthead > *, .panel"))
  }
}

test "on any screen and at any stage, each part of the panel has room for all that's in it" {
  set_time_limit(3m)
  tab = open_at_each_stage()
  for (width, height) in screens {
    tab.resize(width, height)

    // Pointing at a move adds a button, and may lengthen the advice.
    tab.press("h")
    for i, part in tab.bounding_boxes(css(".panel > *")) {
      contents = tab.bounding_boxes(css(".panel > :nth-child({i + 1}) :is(h2, p, button)"))
      expect contents.all(box => box.y + box.height <= part.y + part.height)
    }
  }
}

test "on a small phone, the prompt's buttons can be seen when every place shuts something out" {
  set_time_limit(2m)
  tab = open_saved(written_moves(wall))
  tab.resize(320, 640)
  expect not tab.bounding_box("Hint").overlaps(tab.bounding_box(css(".scoreboard")))
}

test "in the smallest window, no dialog scrolls sideways" {
  set_time_limit(2m)
  tab = open_duel()
  tab.resize(320, 256)
  tab.click(each("New game", "Rules"))
  expect not tab.overflows_horizontally(css("dialog, dialog :is(form, fieldset, div)"))
}
