// The chart of delays, and what picking one of its waits shows.
import test_tabs { BrowserTab, css }
import ../../engine/chart { Chart }
import ../../review/delays { find_delays }
import ../../review/wait_words { rounds_name }
import ../../review/waits { waits_in }
import ../../rules/fleet { all_vehicles, name_of }
import ../../rules/samples {
  full_deck, game_b, game_f, game_r, game_s, game_v, game_w, random_ending, random_history,
  written_moves,
}
import ../helpers/opening { open_finished_try_of_s, open_saved }
import ../helpers/readings { findings, heading, is_marked, lane, on_deck, picked_bar, try_mark }

with test_tabs

const long_bar = "Red van 2, held up in rounds 1–8"

// What a screen reader hears for each bar in a vehicle's row.
fn bars(tab: BrowserTab, vehicle: Str) -> List<Text> {
  row = "[data-lane='{vehicle}']"
  List.filled_by(tab.count(css("{row} button")), i => {
    tab.name_of(css("{row} button:nth-of-type({i + 1})"))
  })
}

// Whether the route that's shown takes in all of these squares.
fn is_shaded(tab: BrowserTab, squares: [Str]) -> Bool {
  squares.all(it => tab.count(css(".needed[data-square='{it}']")) == 1)
}

test "the timeline has each vehicle's blockers, moves and fare, round by round" {
  tab = open_saved(written_moves(game_r))
  expect lane(tab, "Red trailer 1") == ["R1", "+76", "", "✓"]
  expect lane(tab, "Red van 2") == ["R2", "+51", "3", "1", "✓"]
  expect lane(tab, "Blue van 3") == ["B3", "+42", "4", "3", "2", "›", "", "›", "✓"]
}

test "a vehicle that was shut out has its refund in the timeline" {
  moves = "R4 A2–B2, B4 A3–B3, R5 A4–A5, R4 ashore, B4 ashore, R5 A5–B5, R5 ashore"
  tab = open_saved(written_moves(moves))
  expect heading(tab) == "Blue wins, 280 to 76"
  expect lane(tab, "Blue trailer 1") == ["B1", "+80", "shut out, and left on the quay"]
  expect lane(tab, "Red van 2") == ["R2", "+0", "shut out, and left on the quay"]
}

test "a gridlock is explained, down to who each stuck vehicle was waiting for" {
  set_time_limit(2m)
  history = random_ending(:puffin, true)

  tab = open_saved(history.moves)
  expect tab.is_visible("Gridlock")
  expect tab.is_visible("It ended in gridlock, and what's still aboard earns nothing.")
  for vehicle in all_vehicles {
    if history.latest().position.layout.pose_of(vehicle) is none { continue }
    [_, fare, .., blockers] = lane(tab, name_of(vehicle)) else panic("an empty lane")
    expect fare == "stuck" and blockers.to_int() is some(1..=9)
  }
}

test "the chart numbers each round of a short race, and the odd ones of a long race" {
  (game, numbers) = each((game_f, "1,2,3,4,5,6"), (game_w, "1,,3,,5,,7,,9,,11,,13,,15,,17,"))
  tab = open_saved(written_moves(game))
  expect tab.texts(css(".rounds span")).join(",") == "Round,{numbers}"
}

test "the chart has one bar for each wait" {
  tab = open_saved(written_moves(game_w))
  expect heading(tab) == "Blue wins, 183 to 107" and tab.count(css(".timeline button")) == 25
  expect bars(tab, "Red van 2") == [
    long_bar,
    "Red van 2, held up in round 9",
    "Red van 2, held up in round 10",
    "Red van 2, held up in round 13",
  ]
  expect lane(tab, "Red van 2")[2..] == ["1", "1", "2", "", "›", "1", "✓"]
  expect bars(tab, "Red car 4")
    == ["Red car 4, held up in round 4", "Red car 4, held up in rounds 6–8"]
  expect lane(tab, "Red car 4")[2..8] == ["›", "›", "›", "1", "›", "1"]
}

test "a delay shows the deck as it was, with the route and just the blockers that are named" {
  tab = open_saved(written_moves(game_r))
  tab.click("Red car 5, held up in round 1")
  expect findings(tab) == [
    "In round 1, Red car 5 was held up by",
    "R4 was still there from its parking on move 1",
    "B5 was still there from its parking on move 4",
  ]
  expect on_deck(tab) == 9 and tab.is_visible("Round 1")
  expect tab.attribute(css(".way"), "d") == "M650 350L650 250L650 150L650 50L650 -50"

  // Pointing at another vehicle mustn't swap the route under the names.
  tab.hover("D5")
  expect is_marked(tab, "Red car 4") and is_marked(tab, "Blue car 5")
  expect tab.count(css("[data-blocker]")) == 2

  tab.hover("Next move")
  tab.click("Next move")
  expect findings(tab) == [] and not is_marked(tab, "Blue car 5")
}

test "a wait shows its first round, tells its story once, and is one stop for the keys" {
  tab = open_saved(written_moves(game_w))
  tab.click(long_bar)
  expect picked_bar(tab) == long_bar and tab.is_visible("7 / 39") and tab.is_visible("Round 1")
  expect tab.count(css(".needed")) == 5 and is_shaded(tab, ["D2", "E1", "E2", "F1", "F2"])
  expect findings(tab)
    == ["In rounds 1–8, Red van 2 was held up by", "R5 was still there from its parking on move 1"]
  expect tab.count(css(".findings p")) == 0

  tab.press("right")
  expect findings(tab)[0] == "In round 9, Red van 2 was held up by"
  tab.press("left")
  expect findings(tab)[0] == "In rounds 1–8, Red van 2 was held up by" and tab.is_focused(long_bar)
  expect tab.name_of(css(`.timeline button[tabindex="0"]`)) == long_bar

  // The wait goes on, but its route isn't shown over any other deck.
  tab.type("Move", "9")
  expect findings(tab) == [] and tab.count(css(`.timeline [aria-pressed="true"]`)) == 0
}

test "a wait that starts on a missed turn is shown in that turn's round" {
  set_time_limit(2m)
  chart = Chart(:puffin)
  for seed in 0..100 {
    history = random_history(:puffin, seed)
    found = waits_in(find_delays(chart, history)).first_where(it => {
      game = history.moments[it.first().turn.moment]
      game.phase == :racing and game.round() != it.first_round()
    }) else continue

    tab = open_saved(history.moves)
    tab.click("{name_of(found.vehicle())}, held up in {rounds_name(found)}")
    expect tab.texts(css(".signboard span")) == ["Round {found.first_round()}"]
    return
  }

  panic("no game had a missed turn at the end of a round")
}

test "a blocker that had moved is said to have, and is still linked to its parking" {
  moves = "{full_deck}, B4 ashore, R4 ashore, B5 ashore, R1 ashore, B1 F1–F4, R5 ashore, "
    + "B1 ashore, R2 ashore, B2 ashore, R3 ashore, B3 ashore"
  tab = open_saved(written_moves(moves))
  tab.click("Red van 2, held up in round 3")
  expect findings(tab)[1..] == [
    "R5 was still there from its parking on move 3",
    "B1 drove there in round 3, after its parking on move 10",
  ]
}

test "a new route starts a new wait, though the blockers are the same" {
  tab = open_saved(written_moves(game_v))
  expect heading(tab) == "Blue wins, 219 to 200"
  expect bars(tab, "Blue van 2")
    == ["round 1", "round 2", "rounds 3–4", "round 5", "round 6", "round 7"].map(
      rounds => "Blue van 2, held up in {rounds}"
    )

  tab.click("Blue van 2, held up in round 2")
  expect tab.is_visible("10 / 32") and is_shaded(tab, ["B2", "C2", "D2", "E2"])
  expect tab.texts(css(".findings :is(li, p)")) == ["R4 was still there from its parking on move 3"]

  tab.click("Blue van 2, held up in rounds 3–4")
  expect tab.is_visible("12 / 32") and is_shaded(tab, ["B1", "C1", "D1", "E1"])
  expect tab.texts(css(".findings :is(li, p)")) == [
    "R4 was still there from its parking on move 3",
    "The deck shows round 3. R4 then moved, but stayed in the way.",
  ]
}

test "a blocker that moves along the same route doesn't end a wait" {
  tab = open_saved(written_moves(game_v))
  tab.click("Red van 3, held up in rounds 3–6")
  expect tab.texts(css(".findings p"))
    == ["The deck shows round 3. B5 then moved, but stayed in the way."]
}

test "a wait goes on if its blockers move and are still in the way, and its story says so" {
  tab = open_saved(written_moves(game_b))
  tab.click("Red car 4, held up in rounds 1–2")
  expect tab.texts(css(".findings :is(h3, li, p)")) == [
    "In rounds 1–2, Red car 4 was held up by",
    "R5 was still there from its parking on move 3",
    "B4 drove there in round 1, after its parking on move 2",
    "The deck shows round 1. R5 and B4 then moved, but stayed in the way.",
  ]
}

fn expect_waits_of_s(tab: BrowserTab) {
  expect heading(tab) == "Red wins, 270 to 66" and tab.count(css(".timeline button")) == 2
  expect bars(tab, "Red car 4") == ["Red car 4, held up in round 3"]
  expect bars(tab, "Blue car 4") == ["Blue car 4, held up in rounds 2–3"]
}

test "a wait behind a vehicle that had moved says when that drove there" {
  tab = open_saved(written_moves(game_s))
  expect_waits_of_s(tab)
  tab.click("Blue car 4, held up in rounds 2–3")
  expect tab.is_visible("6 / 13")
  expect findings(tab)[1..] == ["R5 drove there in round 1, after its parking on move 3"]
}

test "a finished try has waits too" {
  tab = open_finished_try_of_s()
  expect try_mark(tab) == "Try 1"
  expect_waits_of_s(tab)
}
