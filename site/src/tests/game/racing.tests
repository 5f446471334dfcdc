// Driving the vehicles ashore.
import test_tabs { BrowserTab, css, wait }
import ../../rules/deck { Deck }
import ../../rules/fleet { name_of }
import ../../rules/game { Move }
import ../../rules/maneuver { all_maneuvers }
import ../../rules/samples { full_load, legal_moves, random_history }
import ../helpers/opening { open_saved }
import ../helpers/readings { advice, caption, heading, on_deck, scores }
import ../helpers/steps { move }

with test_tabs

fn loaded() -> BrowserTab { open_saved(full_load()) }

test "an exit pays what the page said that it would, and the fare then falls" {
  tab = loaded()
  expect heading(tab) == "Blue to move" and tab.is_visible("20 a square")
  tab.click("F2")
  expect tab.texts(css(".pay")) == ["+40"]
  tab.click("Drive ashore for 40")
  wait(2s)
  move(tab, "Red trailer 1", "Ramp F")
  expect caption(tab) == "Red trailer 1 went ashore for 80."
  expect scores(tab) == ["80", "40"] and on_deck(tab) == 8
  expect tab.is_visible("Round 2") and tab.is_visible("19 a square")
  tab.click("Blue trailer 1")
  expect tab.texts(css(".pay")) == ["+76"]
}

test "only the player's own vehicles can be picked, and only if they can move" {
  tab = loaded()
  tab.click("Blue van 3")
  tab.click("G1")
  tab.click("G6")
  expect tab.texts(css(`.fleet [aria-pressed="true"] small`)) == ["C5–E5"]

  // The trailer and both cars could move too.
  expect tab.count(css(".outline.ready")) == 3
  expect tab.is_disabled("Blue van 2") and tab.is_disabled("Red car 4")
}

test "detours are marked and counted, and aren't offered once they've run out" {
  tab = loaded()
  tab.click("Blue van 3")
  tab.hover("B5")
  expect advice(tab).starts_with("That's a detour")
  expect tab.attribute(css(".ghost.vehicle > g"), "transform") == "translate(250 450) rotate(0)"
  expect tab.count(css(".target.detour")) > 0
  move(tab, "Blue van 3", "B5")
  expect tab.texts(css(".detours")) == ["2 detours left", "1 detour left"]
  move(tab, "Red car 4", "Ramp G")
  move(tab, "Blue trailer 1", "B4")
  move(tab, "Red van 2", "E5")
  tab.click("Blue trailer 1")
  expect tab.count(css(".target.detour")) == 0 and tab.count(css(".target")) > 0
  tab.click("A4")
  wait(2s)
  expect heading(tab) == "Blue to move"
}

test "each vehicle has a ring for every maneuver that the rules accept" {
  set_time_limit(2m)
  ferry = each(Deck.puffin, Deck.selkie, Deck.fulmar)
  history = random_history(ferry, 0)
  count = each(10, 14, 20)
  game = history.moments[count]
  expect game.phase == :racing

  tab = open_saved(history.moves[..count], ferry)
  for vehicle in game.turn.fleet() {
    accepted = all_maneuvers().filter_map(maneuver => game.after(:drive(vehicle, maneuver)))
    routes = Set.of(accepted.filter_map(next => next.last_drive?.route))
    expect tab.is_disabled(name_of(vehicle)) == routes.is_empty()
    if routes.is_empty() { continue }
    tab.click(name_of(vehicle))
    expect tab.count(css(".target")) == routes.size
  }
}

test "a vehicle drives along its route, and clicks are ignored until it stops" {
  tab = loaded()
  tab.click("Blue car 4")
  tab.click("Ramp F")
  wait(600ms)
  place = tab.attribute(css(".moving > g"), "transform") else panic("nothing is moving")
  expect place.starts_with("translate(550 ") and place != "translate(550 100) rotate(-90)"
  expect scores(tab) == ["0", "0"] and tab.is_disabled("Red car 4")
  tab.click("G1")
  tab.click("Ramp G")
  wait(2s)
  expect scores(tab) == ["0", "40"] and heading(tab) == "Red to move"
  expect tab.count(css(".moving")) == 0
}

test "a player whose only moves are detours is told to take one, and can't pass" {
  set_time_limit(2m)
  moves = moves_before_a_forced_detour()
  tab = open_saved(moves)
  expect advice(tab).starts_with("Nothing of yours can get nearer to the ramp")
  expect tab.count(css(".target")) == tab.count(css(".target.detour")) > 0

  waiting = heading(tab)
  wait(1m)
  expect heading(tab) == waiting
}

fn moves_before_a_forced_detour() -> List<Move> {
  for seed in 0..100 {
    history = random_history(:puffin, seed)
    for count, game in history.moments {
      next_games = legal_moves(game)
        .filter_map(it => if game.phase == :racing { game.after(it) } else { none })
      if not next_games.is_empty()
          and next_games.all(next => next.position.detours != game.position.detours) {
        return history.moves[..count]
      }
    }
  }

  panic("no game had one")
}

test "with reduced motion, a move is shown at once" {
  tab = open_saved(full_load())
  tab.set_reduced_motion(true)
  tab.click("Blue car 4")
  tab.click("Ramp F")
  expect scores(tab) == ["0", "40"] and heading(tab) == "Red to move"
}
