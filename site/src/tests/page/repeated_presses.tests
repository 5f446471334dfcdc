// One press of a key or a button makes one move, or takes back one.
import test_tabs { BrowserTab, css, wait }
import ../../rules/samples { full_load, game_g, random_history, written_moves }
import ../helpers/opening { open_saved, open_with_tries, tries_of }
import ../helpers/readings { heading, listed_games, on_deck, scores, try_mark }
import ../helpers/steps { hold, play_from }

with test_tabs

test "holding U takes back one move, and not the whole game" {
  tab = open_saved(random_history(:puffin, 1).moves)
  hold(tab, "u", repeats: 45)
  expect heading(tab) == "Blue to move" and on_deck(tab) == 1
}

test "a double click on the ramp doesn't drive the rival's vehicle ashore too" {
  set_time_limit(2m)
  tab = open_saved(full_load())
  tab.set_reduced_motion(true)
  tab.click("Blue car 4")
  tab.double_click("Ramp F")
  wait(2s)
  expect scores(tab) == ["0", "40"]
}

fn moves_saved(tab: BrowserTab) -> Int {
  saved = tab.stored(:local, "game") else panic("nothing is saved")
  saved.split_text(`"park"`).list().size + saved.split_text(`"drive"`).list().size - 2
}

// With reduced motion, no drive stands between one press and the next.
fn open_at_once(count: Size) -> BrowserTab {
  tab = open_saved(full_load()[..count])
  tab.set_reduced_motion(true)
  tab
}

test "every control that makes a move makes one, on a double click or under a held key" {
  set_time_limit(2m)
  (count, vehicle, square) =
    each((4, "Red van 2", "G5"), (10, "Blue van 3", "B5"), (10, "Blue car 4", "Ramp F"))
  tab = open_at_once(count)
  for control in [square, css(".prompt .primary")] {
    for gesture in ["double click", "enter", "space"] {
      tab.click(vehicle)
      tab.hover(square)
      if gesture == "double click" {
        // Once the pointer has left the deck, only an exit or a hint has a button.
        if control != square and square != "Ramp F" { tab.click("Hint") }
        tab.double_click(control)
      } else {
        tab.focus(control)
        hold(tab, gesture)
      }

      expect moves_saved(tab) == count + 1
      tab.click("Undo")
    }
  }
}

test "every key that undoes takes back one move, however long it's held" {
  set_time_limit(2m)
  tab = open_at_once(10)
  for undone, key in ["u", "enter", "space"] {
    tab.focus("Undo")
    hold(tab, key)
    expect moves_saved(tab) == 9 - undone
  }
}

test "an old parking's button makes one parking, on a double click or under a held key" {
  set_time_limit(2m)
  tab = open_saved(written_moves(game_g))
  tab.set_reduced_motion(true)
  play_from(tab, 2)
  button = css(".as-before button")
  tab.double_click(button)
  for made, key in ["enter", "space"] {
    expect on_deck(tab) == 3 + made
    tab.focus(button)
    hold(tab, key)
  }

  expect on_deck(tab) == 5
}

test "a double click deletes one try" {
  set_time_limit(2m)
  moves = written_moves(game_g)
  tab = open_saved(moves, tries: tries_of(List.filled(4, moves[..1])))
  tab.resize(1280, 1600)
  tab.double_click("Delete Try 2")
  expect listed_games(tab).size == 4
}

test "a double click on a game in the list doesn't go on to press the button beside its result" {
  set_time_limit(2m)
  (tries, game, button, mark) = each(
    (6, "Go to Try 1", "Back to the real game", "Try 1"),
    (4, "Go to the real game", "Play again", ""),
  )
  tab = open_with_tries(game_g, tries)
  tab.resize(320, 640)
  tab.click(game)
  beside = tab.bounding_box(button)
  tab.click("All games")
  entry = tab.bounding_box(game)
  expect entry.overlaps(beside)
  (top, bottom) = (max(entry.y, beside.y), min(entry.y + entry.height, beside.y + beside.height))
  tab.point_at(game, entry.width - 5.0, (top + bottom) / 2.0 - entry.y)
  tab.double_click(game)
  expect listed_games(tab).size == tries + 1 and try_mark(tab) == mark
  expect tab.count(css("dialog")) == 0
}
