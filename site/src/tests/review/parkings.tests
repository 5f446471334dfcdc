// Which delays count against a parking, in its row of the table and in its story.
import test_tabs { css, wait }
import ../../engine/chart { Chart }
import ../../review/delays { Delay, find_delays }
import ../../rules/deck { Deck }
import ../../rules/fleet { Vehicle, all_vehicles, name_of, owner_of }
import ../../rules/history { History }
import ../../rules/samples {
  game_b, game_c, game_r, game_s, game_t, game_v, game_w, random_history, written_moves,
}
import ../../words { place_name, short_name }
import ../helpers/opening { open_saved }
import ../helpers/readings {
  banner_naming, caption, findings, heading, is_marked, on_deck, parking_rows, picked_bar, story,
}

with test_tabs

test "the parkings are ranked by how often they held the rival up, and each can be replayed" {
  tab = open_saved(written_moves(game_r))
  tab.click("Parkings")

  // Red's van 2 blocked Blue's van 2 for four rounds and van 3 for three, and Red's own van 3 for
  // four. Red's trailer was in the way of Blue's trailer and both vans in rounds 1 and 2. It was in
  // the way of Red's own van 2 in those rounds too, and of van 3 in the first.
  expect tab.texts(css("tbody tr:first-child td")) == ["5", "R2 F5–H5", "7", "4"]
  expect tab.texts(css("tbody tr:nth-child(2) td")) == ["9", "R1 C3–F3", "6", "3"]
  expect tab.count(css("tbody tr")) == 10

  // Blue's car 4 was in Blue's way too in round 1, so their next round is another wait.
  tab.click("Red trailer 1 at C3–F3")
  wait(2s)
  expect findings(tab) == [
    "On move 9, Red trailer 1 parked at C3–F3",
    "R2 waited for it in rounds 1–2",
    "R3 waited for it in round 1",
    "B1 waited for it in rounds 1, 2",
    "B2 waited for it in rounds 1, 2",
    "B3 waited for it in rounds 1, 2",
  ]
}

test "a delay leads to a parking, and that to the delays that it caused" {
  tab = open_saved(written_moves(game_r))
  tab.click("Red car 5, held up in round 1")
  tab.click("parking on move 4")
  wait(2s)
  expect on_deck(tab) == 4
  expect findings(tab) == ["On move 4, Blue car 5 parked at G3–H3", "R5 waited for it in round 1"]
  expect tab.attribute(css(".route"), "d").map(path => path.ends_with("L650 250L750 250")) == true

  tab.click("Red car 5 in round 1")
  expect findings(tab)[0] == "In round 1, Red car 5 was held up by"
}

test "a parking's story links to each wait, and its figures still count rounds" {
  tab = open_saved(written_moves(game_w))
  expect tab.texts(css(".banner p"))
    == ["The most awkward parking was Red car 5 at F2–G2. It held Blue up 9 times."]
  expect parking_rows(tab)[0] == "R5 F2–G2 9 14"
  expect story(tab, "Red car 5 at F2–G2") == [
    "R1 waited for it in rounds 5, 8",
    "R2 waited for it in rounds 1–8",
    "R4 waited for it in rounds 4, 6–8",
    "B4 waited for it in rounds 3, 4–5, 7",
    "B5 waited for it in rounds 1, 2, 4, 6–7",
  ]
  expect tab.texts(css(".findings li:nth-child(4) button")) == ["3", "4–5", "7"]

  tab.click("Blue car 4 in rounds 4–5")
  expect tab.is_visible("14 / 39")
  expect findings(tab) == [
    "In rounds 4–5, Blue car 4 was held up by",
    "R5 was still there from its parking on move 1",
    "B5 drove there in round 3, after its parking on move 6",
  ]
}

test "a parking's story splits a wait at a new route, and at its vehicle's first move" {
  tab = open_saved(written_moves(game_v))
  expect story(tab, "Red car 4 at B2–B3").filter(it => it.starts_with("B2") or it.contains("After"))
    == ["B2 waited for it in rounds 1, 2, 3", "After it moved", "B2 waited for it in rounds 4, 5"]
}

test "a parking with no delay against it says so, and still leads to its vehicle's later delays" {
  tab = open_saved(written_moves(game_s))
  expect story(tab, "Red car 5 at H5–H6") == [
    "No delay counts against this parking.",
    "After it moved",
    "R4 waited for it in round 3",
    "B4 waited for it in rounds 2–3",
  ]

  tab.click("Blue car 4 in rounds 2–3")
  expect tab.texts(css(".findings h3")) == ["In rounds 2–3, Blue car 4 was held up by"]
  expect tab.texts(css(".findings li"))
    == ["R5 drove there in round 1, after its parking on move 3"]
  expect caption(tab) == "Red car 5 reversed to F2–G2."
  expect is_marked(tab, "Red car 5")

  tab.click("parking on move 3")
  wait(2s)
  expect tab.texts(css(".findings h3")) == ["On move 3, Red car 5 parked at H5–H6"]
}

test "the parkings are ranked only by the delays from before their vehicles moved" {
  tab = open_saved(written_moves(game_b))
  expect banner_naming(tab) == [
    "The most awkward parking was Red car 5 at F2–G2. It held Blue up 1 time.",
    "See that parking",
  ]
  expect parking_rows(tab) == ["R5 F2–G2 1 1", "R4 A2–B2 0 0", "B4 A3–B3 0 0", "B5 A4–A5 0 0"]
  expect tab.is_visible(
    "Each turn that a vehicle spent stuck behind this one counts once, but only if this one hadn't moved yet."
  )
}

test "a parking's story has its own waits first, and the later ones apart" {
  tab = open_saved(written_moves(game_b))
  expect story(tab, "Red car 5 at F2–G2") == [
    "R4 waited for it in round 1",
    "B5 waited for it in round 1",
    "After it moved",
    "R4 waited for it in round 2",
  ]
}

test "each part of a wait that the blocker's first move divides leads to its own rounds" {
  tab = open_saved(written_moves(game_c))
  (round, moves, line) = each(
    (1, "5", "R5 was still there from its parking on move 3"),
    (2, "7", "R5 drove there in round 1, after its parking on move 3"),
  )
  _ = story(tab, "Red car 5 at F2–G2")
  tab.click("Red car 4 in round {round}")
  expect findings(tab) == ["In round {round}, Red car 4 was held up by", line]

  tab.click("Delays")
  expect tab.value("Move") == moves and picked_bar(tab) == "Red car 4, held up in rounds 1–2"
  tab.click("Red car 4, held up in rounds 1–2")
  expect findings(tab)[0] == "In rounds 1–2, Red car 4 was held up by" and tab.value("Move") == "5"
}

test "a vehicle that comes back to where it parked has still moved" {
  tab = open_saved(written_moves(game_c))
  expect parking_rows(tab) == ["R5 F2–G2 1 1", "R4 A2–B2 0 0", "B4 A3–B3 0 0", "B5 A4–A5 0 0"]
  expect story(tab, "Red car 5 at F2–G2") == [
    "R4 waited for it in round 1",
    "B4 waited for it in round 1",
    "After it moved",
    "R4 waited for it in rounds 2, 3, 4",
    "B5 waited for it in round 4",
  ]
}

// B3 stands on one of R5's equally blocked ways ashore, but not on the one that's shown.
test "a vehicle on a way that isn't shown gets no blame, and isn't said to have been in nobody's way" {
  tab = open_saved(written_moves(game_t))
  expect heading(tab) == "Blue wins, 263 to 143" and parking_rows(tab).has("B3 A3–A5 0 0")
  expect story(tab, "Blue van 3 at A3–A5") == ["No delay counts against this parking."]
}

// This goes by the decks that the game went through, where the page goes by the moves.
fn has_stayed_put(history: History, vehicle: Vehicle, delay: Delay) -> Bool {
  places = history.moments[..delay.turn.moment + 1].map(it => it.position.layout.places[vehicle])
  places.all(place => place == :waiting or place == delay.escape.layout.places[vehicle])
}

fn wait_lines(delays: [Delay]) -> List<Text> {
  all_vehicles.filter_map(victim => {
    own = delays.filter(it => it.escape.vehicle == victim)
    first = try own.first()
    var rounds = "{first.turn.round()}"
    for i in 1..own.size {
      if not carries_on(own, i) {
        rounds.add(", {own[i].turn.round()}")
      } else if not carries_on(own, i + 1) {
        rounds.add("–{own[i].turn.round()}")
      }
    }

    "{short_name(victim)} waited for it in {if own.size == 1 { "round" } else { "rounds" }} {rounds}"
  })
}

// This delay of a vehicle's came a round after its last, behind the same vehicles and on the
// same route.
fn carries_on(delays: [Delay], i: Int) -> Bool {
  i < delays.size
    and delays[i].turn.number == delays[i - 1].turn.number + 2
    and delays[i].escape.blockers.sorted() == delays[i - 1].escape.blockers.sorted()
    and Set.of(delays[i].escape.squares) == Set.of(delays[i - 1].escape.squares)
}

test "in any game, a parking's row and story blame it for just the delays before its vehicle moved" {
  set_time_limit(2m)
  ferry = each(Deck.puffin, Deck.selkie, Deck.fulmar)
  history = random_history(ferry, each(0..2))
  delays = find_delays(Chart(ferry), history)
  tab = open_saved(history.moves, ferry)
  table = parking_rows(tab)

  for move in history.moves {
    :park(vehicle, pose) = move else break
    named = delays.filter(it => it.escape.blockers.has(vehicle))
    blamed = named.filter(it => has_stayed_put(history, vehicle, it))
    later = named.filter(it => not has_stayed_put(history, vehicle, it))

    own = blamed.count(it => owner_of(it.escape.vehicle) == owner_of(vehicle))
    expect table.has("{short_name(vehicle)} {place_name(pose)} {blamed.size - own} {own}")

    var lines = wait_lines(blamed)
    if blamed.is_empty() { lines.push("No delay counts against this parking.") }
    if not later.is_empty() { lines += ["After it moved"] + wait_lines(later) }
    expect story(tab, "{name_of(vehicle)} at {place_name(pose)}") == lines
  }
}
