// Playing and reviewing by keys.
import test_tabs { BrowserTab, css }
import ../../rules/samples { full_load, game_g, game_r, random_history, written_moves }
import ../helpers/opening { open_duel, open_saved }
import ../helpers/readings { comparison, findings, fleet, heading, listed_games, scores }
import ../helpers/steps { load_fully, new_game, press_each }

with test_tabs

test "a vehicle can be picked, rotated, placed and taken back by keys" {
  tab = open_duel()

  // The first arrow shows the cursor at D3.
  press_each(tab, "v r right right right down enter")
  expect fleet(tab, "red") == "quay, F3–F5, quay, quay, quay" and tab.is_focused("F4")
  press_each(tab, "u")
  expect fleet(tab, "red") == "quay, quay, quay, quay, quay"
}

test "the cursor stops at the deck's edge, and only goes up the ramp once it's open" {
  tab = open_duel()
  press_each(tab, "right right right up up up up")
  expect tab.is_focused("F1")

  load_fully(tab)
  press_each(tab, "right right right up up enter up")
  expect tab.is_focused("F1") and scores(tab) == ["0", "0"]
  press_each(tab, "up enter")
  expect scores(tab) == ["0", "40"]
}

test "the keys still work after Undo has closed the ramp under the cursor" {
  tab = open_saved(full_load())
  press_each(tab, "right right right up up up")
  expect tab.is_focused("Ramp F")
  press_each(tab, "u left down enter")
  expect fleet(tab, "blue").starts_with("C4–F4")
}

test "however the square under the cursor goes, the next key brings the cursor back" {
  set_time_limit(2m)
  tab = open_saved(full_load())
  press_each(tab, "right right right up up up")
  expect tab.is_focused("Ramp F")
  match each("undo", "new game", "other tab") {
    "undo" => tab.press("u")
    "new game" => new_game(tab, ["Selkie"])
    else => tab.store(:local, "game", `{"setup":{"deck":"fulmar"}}`)
  }

  match each("left", "right", "up", "down", "enter") {
    "enter" => tab.press_in("D3", "enter")
    arrow => tab.press(arrow)
  }

  // Pointing at D3 shows a way ashore, for the vehicle that is there or would park there.
  expect tab.is_focused("D3") and tab.count(css(".way")) > 0
}

// All that pointing can change, on the deck and beside it.
fn sight(tab: BrowserTab) -> Text {
  marks = [".way", ".needed", ".clash", ".route", ".outline"].map(it => "{tab.count(css(it))}")
  "{marks.join(" ")} {tab.screen()}"
}

test "at every stage, the arrow keys show whatever the mouse shows on each square" {
  set_time_limit(2m)
  moves = random_history(:puffin, 1).moves
  count = each(4, 12, moves.size)
  tab = open_saved(moves[..count])
  if count == moves.size { tab.type("Move", "12") }

  path = [
    ("left", "D3"), ("left", "C3"), ("up", "C2"), ("right", "D2"), ("right", "E2"),
    ("down", "E3"), ("down", "E4"), ("right", "F4"), ("right", "G4"),
  ]

  tab.focus("D3")
  var by_keys = List<Text>()
  for (key, square) in path {
    tab.press(key)
    expect tab.is_focused(square)
    by_keys.push(sight(tab))
  }

  expect Set.of(by_keys).size >= 3
  for step, (_, square) in path {
    tab.hover(square)
    expect sight(tab) == by_keys[step]
  }
}

test "a hint can be asked for and taken by keys" {
  tab = open_duel()
  press_each(tab, "h enter")
  expect heading(tab) == "Blue to load"
}

// Presses Tab until the control has the focus, and then Enter.
fn reach_and_press(tab: BrowserTab, control: Str) {
  for _ in 0..30 {
    if tab.is_focused(control) { return press_each(tab, "enter") }
    tab.press("tab")
  }

  panic("Tab doesn't reach {control}")
}

test "tries can be started, played, compared and deleted by keys alone" {
  set_time_limit(2m)
  tab = open_saved(written_moves(game_g))
  reach_and_press(tab, "See that parking")
  reach_and_press(tab, "Try another place")
  press_each(tab, "left left left down down down enter")
  reach_and_press(tab, "Park B4 at E6–F6 as before")
  reach_and_press(tab, "Play it out")
  expect comparison(tab)[0] == "Blue does 6 better than in the real game"

  press_each(tab, ", ".repeat(25))
  expect tab.is_visible("10 / 35")
  reach_and_press(tab, "Play from here")
  reach_and_press(tab, "Play it out")
  reach_and_press(tab, "All games")
  reach_and_press(tab, "Delete Try 1")
  expect listed_games(tab)[1..] == ["Try 2: Blue wins, 182 to 176 R1 A6–D6 on move 5"]
  reach_and_press(tab, "Go to the real game")
  expect heading(tab) == "A draw, at 0 each"
}

test "the arrow keys go through the waits" {
  tab = open_saved(written_moves(game_r))
  tab.click("Red van 2, held up in round 3")
  tab.press("right")
  expect findings(tab)[0] == "In round 1, Red van 3 was held up by"
  tab.press("left")
  tab.press("left")
  expect tab.is_focused("Red van 2, held up in rounds 1–2")
  expect tab.count(css(`.timeline button[tabindex="0"]`)) == 1
}

test "on the deck, the arrow keys point at a vehicle to show its way ashore" {
  tab = open_saved(written_moves(game_r))
  tab.type("Move", "10")
  tab.focus("D3")
  for key in ["right", "right", "right", "right", "down"] { tab.press(key) }
  expect tab.is_focused("G4") and tab.value("Move") == "10"
  expect tab.attribute(css(".way"), "d") == "M650 350L650 250L650 150L650 50L650 -50"
}
