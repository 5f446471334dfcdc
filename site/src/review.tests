import test_tabs { css, wait }
import ./engine/chart { Chart }
import ./review/delays { find_delays }
import ./review/waits { waits_in }
import ./rules/fleet { Player, all_vehicles, name_of }
import ./rules/samples { full_deck, game_g, game_r, random_ending, random_history, written_moves }
import ./tests/helpers/opening { open_saved }
import ./tests/helpers/readings { caption, findings, heading, is_marked, lane, on_deck }
import ./words { rounds_name }

with test_tabs

test "a finished game can be stepped through, and takes no moves meanwhile" {
  tab = open_saved(written_moves(game_r))
  expect heading(tab) == "Red wins, 251 to 240" and tab.is_disabled("Next move")
  tab.click("Previous move")
  expect on_deck(tab) == 1 and caption(tab) == "Blue van 3 drove to E2–G2."

  tab.press(",")
  expect caption(tab) == "Red van 3 went ashore for 48."

  tab.type("Move", "2")
  tab.click("D4")
  wait(2s)
  expect on_deck(tab) == 2 and tab.is_visible("2 / 22")
  tab.click("Next move")
  tab.click("Next move")
  wait(2s)
  expect on_deck(tab) == 4 and caption(tab) == "Blue car 5 parked at G3–H3."
}

test "playing again from the middle of a review starts with an empty deck" {
  tab = open_saved(written_moves(game_r))
  tab.type("Move", "11")
  tab.click("Next move")
  tab.click("Play again")
  wait(2s)
  expect heading(tab) == "Red to load" and on_deck(tab) == 0
}

test "the timeline has each vehicle's blockers, moves and fare, round by round" {
  tab = open_saved(written_moves(game_r))
  expect lane(tab, "Red trailer 1") == ["R1", "+76", "", "✓"]
  expect lane(tab, "Red van 2") == ["R2", "+51", "3", "1", "✓"]
  expect lane(tab, "Blue van 3") == ["B3", "+42", "4", "3", "2", "›", "", "›", "✓"]
}

test "a delay shows the deck as it was, with the route and just the blockers that are named" {
  tab = open_saved(written_moves(game_r))
  tab.click("Red car 5, held up in round 1")
  expect findings(tab) == [
    "In round 1, Red car 5 was held up by",
    "R4 was still there from its parking on move 1",
    "B5 was still there from its parking on move 4",
  ]
  expect on_deck(tab) == 9 and tab.is_visible("Round 1")
  expect tab.attribute(css(".way"), "d") == "M650 350L650 250L650 150L650 50L650 -50"

  // Pointing at another vehicle mustn't swap the route under the names.
  tab.hover("D5")
  expect is_marked(tab, "Red car 4") and is_marked(tab, "Blue car 5")
  expect tab.count(css("[data-blocker]")) == 2

  tab.hover("Next move")
  tab.click("Next move")
  expect findings(tab) == [] and not is_marked(tab, "Blue car 5")
}

test "a delay leads to a parking, and that to the delays that it caused" {
  tab = open_saved(written_moves(game_r))
  tab.click("Red car 5, held up in round 1")
  tab.click("parking on move 4")
  wait(2s)
  expect on_deck(tab) == 4
  expect findings(tab) == ["On move 4, Blue car 5 parked at G3–H3", "R5 waited for it in round 1"]
  expect tab.attribute(css(".route"), "d").map(path => path.ends_with("L650 250L750 250")) == true

  tab.click("Red car 5 in round 1")
  expect findings(tab)[0] == "In round 1, Red car 5 was held up by"
}

test "a blocker that had moved is said to have, and is still linked to its parking" {
  moves = "{full_deck}, B4 ashore, R4 ashore, B5 ashore, R1 ashore, B1 F1–F4, R5 ashore, "
    + "B1 ashore, R2 ashore, B2 ashore, R3 ashore, B3 ashore"
  tab = open_saved(written_moves(moves))
  tab.click("Red van 2, held up in round 3")
  expect findings(tab)[1..] == [
    "R5 was still there from its parking on move 3",
    "B1 drove there in round 3, after its parking on move 10",
  ]
}

test "a gridlock is explained, down to who each stuck vehicle was waiting for" {
  set_time_limit(2m)
  history = random_ending(:puffin, true)

  tab = open_saved(history.moves)
  expect tab.is_visible("Gridlock")
  expect tab.is_visible("It ended in gridlock, and what's still aboard earns nothing.")
  for vehicle in all_vehicles {
    if history.latest().position.layout.pose_of(vehicle) is none { continue }
    [_, fare, .., blockers] = lane(tab, name_of(vehicle)) else panic("an empty lane")
    expect fare == "stuck" and blockers.to_int() is some(1..=9)
  }
}

test "the parkings are ranked by how often they held the rival up, and each can be replayed" {
  tab = open_saved(written_moves(game_r))
  tab.click("Parkings")

  // Red's van 2 blocked Blue's van 2 for four rounds and van 3 for three, and Red's own van 3 for
  // four. Red's trailer was in the way of Blue's trailer and both vans in rounds 1 and 2. It was in
  // the way of Red's own van 2 in those rounds too, and of van 3 in the first.
  expect tab.texts(css("tbody tr:first-child td")) == ["5", "R2 F5–H5", "7", "4"]
  expect tab.texts(css("tbody tr:nth-child(2) td")) == ["9", "R1 C3–F3", "6", "3"]
  expect tab.count(css("tbody tr")) == 10

  // Blue's car 4 was in Blue's way too in round 1, so their next round is another wait.
  tab.click("Red trailer 1 at C3–F3")
  wait(2s)
  expect findings(tab) == [
    "On move 9, Red trailer 1 parked at C3–F3",
    "R2 waited for it in rounds 1–2",
    "R3 waited for it in round 1",
    "B1 waited for it in rounds 1, 2",
    "B2 waited for it in rounds 1, 2",
    "B3 waited for it in rounds 1, 2",
  ]
}

test "the end of a game points to the most awkward parking" {
  tab = open_saved(written_moves(game_r))
  expect tab.texts(css(".banner strong, .banner p")) == [
    "Well dispatched, Red!",
    "The most awkward parking was Red van 2 at F5–H5. It held Blue up 7 times.",
  ]
  tab.click("See that parking")
  wait(2s)
  expect findings(tab)[0] == "On move 5, Red van 2 parked at F5–H5"
    and tab.count(css(".banner")) == 0
}

test "a gridlock points to the most awkward parking too" {
  tab = open_saved(written_moves(game_g))
  expect heading(tab) == "A draw, at 0 each" and tab.is_visible("Gridlock") and on_deck(tab) == 10
  expect tab.is_visible(
    "The most awkward parking was Red trailer 1 at E1–H1. It held Blue up 25 times."
  )
  tab.click("See that parking")
  wait(2s)
  expect findings(tab)[0] == "On move 5, Red trailer 1 parked at E1–H1"
}

test "against the computer, the cheer goes to whoever won" {
  (side, cheer) = each((Player.red, "You win!"), (Player.blue, "The bosun wins"))
  tab = open_saved(written_moves(game_r), rival: :bosun, side: side)
  expect tab.texts(css(".banner strong")) == [cheer]
}

test "the arrow keys go through the waits" {
  tab = open_saved(written_moves(game_r))
  tab.click("Red van 2, held up in round 3")
  tab.press("right")
  expect findings(tab)[0] == "In round 1, Red van 3 was held up by"
  tab.press("left")
  tab.press("left")
  expect tab.is_focused("Red van 2, held up in rounds 1–2")
  expect tab.count(css(`.timeline button[tabindex="0"]`)) == 1
}

test "on the deck, the arrow keys point at a vehicle to show its way ashore" {
  tab = open_saved(written_moves(game_r))
  tab.type("Move", "10")
  tab.focus("D3")
  for key in ["right", "right", "right", "right", "down"] { tab.press(key) }
  expect tab.is_focused("G4") and tab.value("Move") == "10"
  expect tab.attribute(css(".way"), "d") == "M650 350L650 250L650 150L650 50L650 -50"
}

test "a vehicle that was shut out has its refund in the timeline" {
  moves = "R4 A2–B2, B4 A3–B3, R5 A4–A5, R4 ashore, B4 ashore, R5 A5–B5, R5 ashore"
  tab = open_saved(written_moves(moves))
  expect heading(tab) == "Blue wins, 280 to 76"
  expect lane(tab, "Blue trailer 1") == ["B1", "+80", "shut out, and left on the quay"]
  expect lane(tab, "Red van 2") == ["R2", "+0", "shut out, and left on the quay"]
}

test "a wait that starts on a missed turn is shown in that turn's round" {
  set_time_limit(2m)
  chart = Chart(:puffin)
  for seed in 0..100 {
    history = random_history(:puffin, seed)
    found = waits_in(find_delays(chart, history)).first_where(it => {
      game = history.moments[it.first().turn.moment]
      game.phase == :racing and game.round() != it.first_round()
    }) else continue

    tab = open_saved(history.moves)
    tab.click("{name_of(found.vehicle())}, held up in {rounds_name(found)}")
    expect tab.texts(css(".signboard span")) == ["Round {found.first_round()}"]
    return
  }

  panic("no game had a missed turn at the end of a round")
}
