// The games come back after a reload.
import test_tabs { wait }
import ../../rules/samples { game_t, written_moves }
import ../../tries/games { SavedTry }
import ../helpers/opening { open_duel, open_page, open_saved }
import ../helpers/readings { empty_fleet, fleet, heading, listed_games, on_deck, scores, try_mark }
import ../helpers/steps { load_fully, move }

with test_tabs

test "a game in the middle of its race comes back after a reload" {
  tab = open_duel()
  load_fully(tab)
  move(tab, "Blue car 4", "Ramp F")
  tab.reload()
  expect heading(tab) == "Red to move" and scores(tab) == ["0", "40"]
  expect fleet(tab, "blue") == "C4–F4, F6–H6, C5–E5, +40, G3–H3"
}

test "the computer still answers after a reload in the middle of a drive" {
  tab = open_page()
  tab.click("D3")
  tab.reload()
  wait(3s)
  expect heading(tab) == "Red to load" and on_deck(tab) == 2
}

// The other tests save games through today's types, so this one spells out what browsers hold.
test "a game and its try open from the text that the page has always saved" {
  moves = `[{"park":[0,{"front":{"x":0,"y":4},"heading":"south","length":4}]},`
    + `{"drive":[0,{"in_reverse":true,"before":0,"steer":"right","after":1}]},`
    + `{"drive":[0,{"in_reverse":true,"before":1,"steer":"left","after":0}]}]`
  tab = open_page()
  tab.store(
    :local,
    "game",
    `{"setup":{"deck":"puffin","skill":"bosun","side":"blue"},"moves":`
      + moves
      + `,"tries":[{"slot":1,"start":0,"moves":`
      + moves
      + `}],"shown":1}`,
  )
  tab.reload()
  expect try_mark(tab) == "Try 2" and tab.is_visible("You win!")
  expect listed_games(tab)
    == ["Real game: Blue wins, 280 to 76", "Try 2: Blue wins, 280 to 76 No move differs"]
}

test "a saved game is only followed as far as its moves are legal" {
  tab = open_page()
  place = `{"front":{"x":7,"y":2},"heading":"east","length":2}`
  tab.store(
    :local,
    "game",
    `{"setup":{},"moves":[{"park":[3,PLACE]},{"park":[8,PLACE]}]}`.replace("PLACE", place),
  )
  tab.reload()
  expect heading(tab) == "Blue to load" and on_deck(tab) == 1

  tab.store(:local, "game", "not a game")
  tab.reload()
  expect heading(tab) == "Red to load" and fleet(tab, "red") == empty_fleet
}

test "a saved try opens as far as its moves are legal" {
  moves = written_moves(game_t)
  broken = SavedTry { slot: 1, start: 2, vehicle: none, moves: moves[..3] + moves[4..] }
  tab = open_saved(moves, tries: [broken])
  expect try_mark(tab) == "Try 2" and heading(tab) == "Blue to load"
  expect on_deck(tab) == 3
  expect listed_games(tab)
    == ["Real game: Blue wins, 263 to 143", "Try 2: unfinished No move differs yet"]
}
