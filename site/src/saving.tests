import test_tabs { BrowserTab, becomes_true, css, wait }
import ./rules/samples { full_load, random_history }
import ./tests/helpers/opening { open_duel, open_page, open_saved }
import ./tests/helpers/readings {
  empty_fleet, fleet, heading, listed_games, on_deck, scores, try_mark,
}
import ./tests/helpers/steps { load_fully, move, new_game }

with test_tabs

test "a game in the middle of its race comes back after a reload" {
  tab = open_duel()
  load_fully(tab)
  move(tab, "Blue car 4", "Ramp F")
  tab.reload()
  expect heading(tab) == "Red to move" and scores(tab) == ["0", "40"]
  expect fleet(tab, "blue") == "C4–F4, F6–H6, C5–E5, +40, G3–H3"
}

test "the computer still answers after a reload in the middle of a drive" {
  tab = open_page()
  tab.click("D3")
  tab.reload()
  wait(3s)
  expect heading(tab) == "Red to load" and on_deck(tab) == 2
}

test "undo takes back one move between friends, even while it's being driven" {
  tab = open_duel()
  expect tab.is_disabled("Undo")
  move(tab, "Red van 2", "G5")
  tab.click("D3")
  tab.click("Undo")
  wait(2s)
  expect heading(tab) == "Blue to load" and fleet(tab, "blue") == empty_fleet
  tab.reload()
  expect fleet(tab, "red") == "quay, F5–H5, quay, quay, quay" and fleet(tab, "blue") == empty_fleet
}

test "undo takes back the computer's answer too, but not its opening move" {
  tab = open_page()
  new_game(tab, ["Blue, loading last"])
  wait(3s)
  opening = fleet(tab, "red")
  expect tab.is_disabled("Undo")
  move(tab, "Blue car 4", "A1")
  wait(3s)
  expect fleet(tab, "red") != opening
  tab.click("Undo")
  wait(3s)
  expect fleet(tab, "red") == opening and fleet(tab, "blue") == empty_fleet
}

test "two tabs show one game, and their computers don't both add a move" {
  first = open_page()
  second = open_page()
  move(first, "Red car 4", "A1")
  wait(3s)
  move(second, "Red car 5", "A6")
  wait(3s)
  expect on_deck(first) == 4
  expect fleet(first, "red") == "quay, quay, quay, A1–B1, A6–B6"
  expect fleet(second, "red") == fleet(first, "red")
    and fleet(second, "blue") == fleet(first, "blue")
}

test "a tab that was left open doesn't cut a drive short, or keep the computer's move to itself" {
  tab = open_saved(full_load()[..8], rival: :deckhand)
  open_page().hide()
  tab.click("D3")
  wait(700ms)
  expect heading(tab) == "Red trailer 1 is on its way"
  expect becomes_true(2s, () => heading(tab) == "Blue trailer 1 is on its way")
  wait(2s)
  expect tab.is_visible("The ramp is opening. Blue was last on, and so is due to move first.")
}

// Takes two hints, and returns each heading and notice that the tab shows meanwhile, in order.
fn sights_of_play(tab: BrowserTab) -> List<Text> {
  var sights = List<Text>()
  for _ in 0..2 {
    tab.click("Hint")
    tab.click(css(".prompt .primary"))
    for _ in 0..40 {
      for text in [heading(tab)] + tab.texts(css("[data-kind]")) {
        if not sights.has(text) { sights.push(text) }
      }

      wait(200ms)
    }
  }

  sights
}

test "at any stage of a game, a player sees the same with a second tab open as without" {
  set_time_limit(2m)
  history = random_history(:puffin, 1)
  count = each(0, 8, 30)
  side = history.moments[count].turn

  tab = open_saved(history.moves[..count], rival: :deckhand, side: side)
  alone = sights_of_play(tab)
  tab.close()
  expect alone.count(text => text.ends_with("is on its way")) >= 3

  again = open_saved(history.moves[..count], rival: :deckhand, side: side)
  other = open_page()
  if each(true, false) { other.hide() }
  expect sights_of_play(again) == alone
}

test "a saved game is only followed as far as its moves are legal" {
  tab = open_page()
  place = `{"front":{"x":7,"y":2},"heading":"east","length":2}`
  tab.store(
    :local,
    "game",
    `{"setup":{},"moves":[{"park":[3,PLACE]},{"park":[8,PLACE]}]}`.replace("PLACE", place),
  )
  tab.reload()
  expect heading(tab) == "Blue to load" and on_deck(tab) == 1

  tab.store(:local, "game", "not a game")
  tab.reload()
  expect heading(tab) == "Red to load" and fleet(tab, "red") == empty_fleet
}

// The other tests save games through today's types, so this one spells out what browsers hold.
test "a game and its try open from the text that the page has always saved" {
  moves = `[{"park":[0,{"front":{"x":0,"y":4},"heading":"south","length":4}]},`
    + `{"drive":[0,{"in_reverse":true,"before":0,"steer":"right","after":1}]},`
    + `{"drive":[0,{"in_reverse":true,"before":1,"steer":"left","after":0}]}]`
  tab = open_page()
  tab.store(
    :local,
    "game",
    `{"setup":{"deck":"puffin","skill":"bosun","side":"blue"},"moves":`
      + moves
      + `,"tries":[{"slot":1,"start":0,"moves":`
      + moves
      + `}],"shown":1}`,
  )
  tab.reload()
  expect try_mark(tab) == "Try 2" and tab.is_visible("You win!")
  expect listed_games(tab)
    == ["Real game: Blue wins, 280 to 76", "Try 2: Blue wins, 280 to 76 No move differs"]
}
