// Which delays the review counts against a parking.
import test_tabs { BrowserTab, css, wait }
import ./engine/chart { Chart }
import ./review/delays { Delay, find_delays }
import ./review/tally { most_awkward }
import ./rules/deck { Deck }
import ./rules/fleet { Vehicle, all_vehicles, name_of, owner_of }
import ./rules/history { History }
import ./rules/samples { game_s, game_t, random_ending, random_history, written_moves }
import ./tests/helpers/opening { open_saved }
import ./tests/helpers/readings {
  caption, findings, heading, is_marked, parking_rows, picked_bar, story,
}
import ./words { place_name, short_name }

with test_tabs

// In each game, the fourth parking shuts out the vans and trailers.

// R5 is in the way both before and after it moves.
const game_b =
  "R4 A2–B2, B4 A3–B3, R5 F2–G2, B5 A4–A5, B4 C2–C3, R5 F2–F3, B4 C2–D2, R5 ashore, B4 ashore, "
    + "R4 ashore, B5 F1–G1, B5 ashore"

// R5 drives off, and comes back to where it parked.
const game_c =
  "R4 A2–B2, B4 A3–B3, R5 F2–G2, B5 A4–A5, B5 F5–G5, R5 D2–E2, B4 E4–E5, R5 F2–F3, B4 F1–G1, "
    + "R5 F2–G2, B4 ashore, R5 ashore, B5 ashore, R4 ashore"

// R4 stays where it parked while the others move.
const game_d =
  "R4 A2–B2, B4 A3–B3, R5 F2–G2, B5 A4–A5, B4 H1–H2, R5 D1–D2, B4 F3–G3, R5 F2–G2, B4 F3–F4, "
    + "R5 ashore, B4 ashore, R4 ashore, B5 G2–H2, B5 ashore"

fn banner_naming(tab: BrowserTab) -> List<Text> { tab.texts(css(".banner p, .banner button")) }

test "no parking is the most awkward if every delay came after its blocker had moved" {
  tab = open_saved(written_moves(game_s))
  expect heading(tab) == "Red wins, 270 to 66"
  expect tab.texts(css(".banner strong")) == ["Well dispatched, Red!"]
  expect banner_naming(tab) == []
  expect parking_rows(tab) == ["R4 A2–B2 0 0", "B4 A3–B3 0 0", "R5 H5–H6 0 0", "B5 A4–A5 0 0"]
}

test "a parking with no delay against it says so, and still leads to its vehicle's later delays" {
  tab = open_saved(written_moves(game_s))
  expect story(tab, "Red car 5 at H5–H6") == [
    "No delay counts against this parking.",
    "After it moved",
    "R4 waited for it in round 3",
    "B4 waited for it in rounds 2–3",
  ]

  tab.click("Blue car 4 in rounds 2–3")
  expect tab.texts(css(".findings h3")) == ["In rounds 2–3, Blue car 4 was held up by"]
  expect tab.texts(css(".findings li"))
    == ["R5 drove there in round 1, after its parking on move 3"]
  expect caption(tab) == "Red car 5 reversed to F2–G2."
  expect is_marked(tab, "Red car 5")

  tab.click("parking on move 3")
  wait(2s)
  expect tab.texts(css(".findings h3")) == ["On move 3, Red car 5 parked at H5–H6"]
}

test "the parkings are ranked only by the delays from before their vehicles moved" {
  tab = open_saved(written_moves(game_b))
  expect banner_naming(tab) == [
    "The most awkward parking was Red car 5 at F2–G2. It held Blue up 1 time.",
    "See that parking",
  ]
  expect parking_rows(tab) == ["R5 F2–G2 1 1", "R4 A2–B2 0 0", "B4 A3–B3 0 0", "B5 A4–A5 0 0"]
  expect tab.is_visible(
    "Each turn that a vehicle spent stuck behind this one counts once, but only if this one hadn't moved yet."
  )
}

test "a parking's story has its own waits first, and the later ones apart" {
  tab = open_saved(written_moves(game_b))
  expect story(tab, "Red car 5 at F2–G2") == [
    "R4 waited for it in round 1",
    "B5 waited for it in round 1",
    "After it moved",
    "R4 waited for it in round 2",
  ]
}

test "a wait goes on if its blockers move and are still in the way, and its story says so" {
  tab = open_saved(written_moves(game_b))
  tab.click("Red car 4, held up in rounds 1–2")
  expect tab.texts(css(".findings :is(h3, li, p)")) == [
    "In rounds 1–2, Red car 4 was held up by",
    "R5 was still there from its parking on move 3",
    "B4 drove there in round 1, after its parking on move 2",
    "The deck shows round 1. R5 and B4 then moved, but stayed in the way.",
  ]
}

test "each part of a wait that the blocker's first move divides leads to its own rounds" {
  tab = open_saved(written_moves(game_c))
  (round, moves, line) = each(
    (1, "5", "R5 was still there from its parking on move 3"),
    (2, "7", "R5 drove there in round 1, after its parking on move 3"),
  )
  _ = story(tab, "Red car 5 at F2–G2")
  tab.click("Red car 4 in round {round}")
  expect findings(tab) == ["In round {round}, Red car 4 was held up by", line]

  tab.click("Delays")
  expect tab.value("Move") == moves and picked_bar(tab) == "Red car 4, held up in rounds 1–2"
  tab.click("Red car 4, held up in rounds 1–2")
  expect findings(tab)[0] == "In rounds 1–2, Red car 4 was held up by" and tab.value("Move") == "5"
}

test "a vehicle that comes back to where it parked has still moved" {
  tab = open_saved(written_moves(game_c))
  expect parking_rows(tab) == ["R5 F2–G2 1 1", "R4 A2–B2 0 0", "B4 A3–B3 0 0", "B5 A4–A5 0 0"]
  expect story(tab, "Red car 5 at F2–G2") == [
    "R4 waited for it in round 1",
    "B4 waited for it in round 1",
    "After it moved",
    "R4 waited for it in rounds 2, 3, 4",
    "B5 waited for it in round 4",
  ]
}

test "a parking counts for as long as its vehicle stays put, and a tie goes to the earlier one" {
  tab = open_saved(written_moves(game_d))
  expect banner_naming(tab) == [
    "The most awkward parking was Red car 4 at A2–B2. It held Blue up 1 time.",
    "See that parking",
  ]
  expect parking_rows(tab) == ["R4 A2–B2 1 0", "R5 F2–G2 1 1", "B4 A3–B3 0 0", "B5 A4–A5 0 0"]
  expect story(tab, "Red car 4 at A2–B2") == ["B5 waited for it in round 3"]
}

// B3 stands on one of R5's equally blocked ways ashore, but not on the one that's shown.
test "a vehicle on a way that isn't shown gets no blame, and isn't said to have been in nobody's way" {
  tab = open_saved(written_moves(game_t))
  expect heading(tab) == "Blue wins, 263 to 143" and parking_rows(tab).has("B3 A3–A5 0 0")
  expect story(tab, "Blue van 3 at A3–A5") == ["No delay counts against this parking."]
}

// This goes by the decks that the game went through, where the page goes by the moves.
fn has_stayed_put(history: History, vehicle: Vehicle, delay: Delay) -> Bool {
  places = history.moments[..delay.turn.moment + 1].map(it => it.position.layout.places[vehicle])
  places.all(place => place == :waiting or place == delay.escape.layout.places[vehicle])
}

fn wait_lines(delays: [Delay]) -> List<Text> {
  all_vehicles.filter_map(victim => {
    own = delays.filter(it => it.escape.vehicle == victim)
    first = try own.first()
    var rounds = "{first.turn.round()}"
    for i in 1..own.size {
      if not carries_on(own, i) {
        rounds.add(", {own[i].turn.round()}")
      } else if not carries_on(own, i + 1) {
        rounds.add("–{own[i].turn.round()}")
      }
    }

    "{short_name(victim)} waited for it in {if own.size == 1 { "round" } else { "rounds" }} {rounds}"
  })
}

// This delay of a vehicle's came a round after its last, behind the same vehicles and on the
// same route.
fn carries_on(delays: [Delay], i: Int) -> Bool {
  i < delays.size
    and delays[i].turn.number == delays[i - 1].turn.number + 2
    and delays[i].escape.blockers.sorted() == delays[i - 1].escape.blockers.sorted()
    and Set.of(delays[i].escape.squares) == Set.of(delays[i - 1].escape.squares)
}

test "in any game, a parking's row and story blame it for just the delays before its vehicle moved" {
  set_time_limit(2m)
  ferry = each(Deck.puffin, Deck.selkie, Deck.fulmar)
  history = random_history(ferry, each(0..2))
  delays = find_delays(Chart(ferry), history)
  tab = open_saved(history.moves, ferry)
  table = parking_rows(tab)

  for move in history.moves {
    :park(vehicle, pose) = move else break
    named = delays.filter(it => it.escape.blockers.has(vehicle))
    blamed = named.filter(it => has_stayed_put(history, vehicle, it))
    later = named.filter(it => not has_stayed_put(history, vehicle, it))

    own = blamed.count(it => owner_of(it.escape.vehicle) == owner_of(vehicle))
    expect table.has("{short_name(vehicle)} {place_name(pose)} {blamed.size - own} {own}")

    var lines = wait_lines(blamed)
    if blamed.is_empty() { lines.push("No delay counts against this parking.") }
    if not later.is_empty() { lines += ["After it moved"] + wait_lines(later) }
    expect story(tab, "{name_of(vehicle)} at {place_name(pose)}") == lines
  }
}

test "however a game ends, the page names its most awkward parking once, and leads to its story" {
  set_time_limit(2m)
  ferry = each(Deck.puffin, Deck.selkie, Deck.fulmar)
  history = random_ending(ferry, each(false, true))
  worst = most_awkward(history, find_delays(Chart(ferry), history)) else panic("no delays")
  (name, rival) = (name_of(worst.vehicle), owner_of(worst.vehicle).rival().title)
  times = worst.rival_delays.with_noun("time", "times")

  tab = open_saved(history.moves, ferry)
  expect tab.texts(css("p")).filter(text => text.contains("awkward"))
    == ["The most awkward parking was {name} at {worst.place}. It held {rival} up {times}."]
  tab.click("See that parking")
  wait(2s)
  expect tab.texts(css(".findings h3")) == ["On move {worst.move}, {name} parked at {worst.place}"]
}
