// How the review shows waits. The numbered cases are those of the ticket that added them.
import test_tabs { BrowserTab, css }
import ./rules/samples { game_s, game_v, game_w, written_moves }
import ./tests/helpers/opening { open_finished_try_of_s, open_saved }
import ./tests/helpers/readings {
  findings, heading, lane, parking_rows, picked_bar, story, try_mark,
}

with test_tabs

const long_bar = "Red van 2, held up in rounds 1–8"

// What a screen reader hears for each bar in a vehicle's row.
fn bars(tab: BrowserTab, vehicle: Str) -> List<Text> {
  row = "[data-lane='{vehicle}']"
  List.filled_by(tab.count(css("{row} button")), i => {
    tab.name_of(css("{row} button:nth-of-type({i + 1})"))
  })
}

test "case 1: the chart has one bar for each wait" {
  tab = open_saved(written_moves(game_w))
  expect heading(tab) == "Blue wins, 183 to 107" and tab.count(css(".timeline button")) == 25
  expect bars(tab, "Red van 2") == [
    long_bar,
    "Red van 2, held up in round 9",
    "Red van 2, held up in round 10",
    "Red van 2, held up in round 13",
  ]
  expect lane(tab, "Red van 2")[2..] == ["1", "1", "2", "", "›", "1", "✓"]
  expect bars(tab, "Red car 4")
    == ["Red car 4, held up in round 4", "Red car 4, held up in rounds 6–8"]
  expect lane(tab, "Red car 4")[2..8] == ["›", "›", "›", "1", "›", "1"]
}

test "case 2: a wait shows its first round, tells its story once, and is one stop for the keys" {
  tab = open_saved(written_moves(game_w))
  tab.click(long_bar)
  expect picked_bar(tab) == long_bar and tab.is_visible("7 / 39") and tab.is_visible("Round 1")
  expect tab.count(css(".needed")) == 5 and is_shaded(tab, ["D2", "E1", "E2", "F1", "F2"])
  expect findings(tab)
    == ["In rounds 1–8, Red van 2 was held up by", "R5 was still there from its parking on move 1"]
  expect tab.count(css(".findings p")) == 0

  tab.press("right")
  expect findings(tab)[0] == "In round 9, Red van 2 was held up by"
  tab.press("left")
  expect findings(tab)[0] == "In rounds 1–8, Red van 2 was held up by" and tab.is_focused(long_bar)
  expect tab.name_of(css(`.timeline button[tabindex="0"]`)) == long_bar

  // The wait goes on, but its route isn't shown over any other deck.
  tab.type("Move", "9")
  expect findings(tab) == [] and tab.count(css(`.timeline [aria-pressed="true"]`)) == 0
}

test "case 3: a parking's story links to each wait, and its figures still count rounds" {
  tab = open_saved(written_moves(game_w))
  expect tab.texts(css(".banner p"))
    == ["The most awkward parking was Red car 5 at F2–G2. It held Blue up 9 times."]
  expect parking_rows(tab)[0] == "R5 F2–G2 9 14"
  expect story(tab, "Red car 5 at F2–G2") == [
    "R1 waited for it in rounds 5, 8",
    "R2 waited for it in rounds 1–8",
    "R4 waited for it in rounds 4, 6–8",
    "B4 waited for it in rounds 3, 4–5, 7",
    "B5 waited for it in rounds 1, 2, 4, 6–7",
  ]
  expect tab.texts(css(".findings li:nth-child(4) button")) == ["3", "4–5", "7"]

  tab.click("Blue car 4 in rounds 4–5")
  expect tab.is_visible("14 / 39")
  expect findings(tab) == [
    "In rounds 4–5, Blue car 4 was held up by",
    "R5 was still there from its parking on move 1",
    "B5 drove there in round 3, after its parking on move 6",
  ]
}

// Whether the route that's shown takes in all of these squares.
fn is_shaded(tab: BrowserTab, squares: [Str]) -> Bool {
  squares.all(it => tab.count(css(".needed[data-square='{it}']")) == 1)
}

test "a new route starts a new wait, though the blockers are the same" {
  tab = open_saved(written_moves(game_v))
  expect heading(tab) == "Blue wins, 219 to 200"
  expect bars(tab, "Blue van 2")
    == ["round 1", "round 2", "rounds 3–4", "round 5", "round 6", "round 7"].map(
      rounds => "Blue van 2, held up in {rounds}"
    )

  tab.click("Blue van 2, held up in round 2")
  expect tab.is_visible("10 / 32") and is_shaded(tab, ["B2", "C2", "D2", "E2"])
  expect tab.texts(css(".findings :is(li, p)")) == ["R4 was still there from its parking on move 3"]

  tab.click("Blue van 2, held up in rounds 3–4")
  expect tab.is_visible("12 / 32") and is_shaded(tab, ["B1", "C1", "D1", "E1"])
  expect tab.texts(css(".findings :is(li, p)")) == [
    "R4 was still there from its parking on move 3",
    "The deck shows round 3. R4 then moved, but stayed in the way.",
  ]
}

test "a parking's story splits a wait at a new route, and at its vehicle's first move" {
  tab = open_saved(written_moves(game_v))
  expect story(tab, "Red car 4 at B2–B3").filter(it => it.starts_with("B2") or it.contains("After"))
    == ["B2 waited for it in rounds 1, 2, 3", "After it moved", "B2 waited for it in rounds 4, 5"]
}

test "a blocker that moves along the same route doesn't end a wait" {
  tab = open_saved(written_moves(game_v))
  tab.click("Red van 3, held up in rounds 3–6")
  expect tab.texts(css(".findings p"))
    == ["The deck shows round 3. B5 then moved, but stayed in the way."]
}

fn expect_waits_of_s(tab: BrowserTab) {
  expect heading(tab) == "Red wins, 270 to 66" and tab.count(css(".timeline button")) == 2
  expect bars(tab, "Red car 4") == ["Red car 4, held up in round 3"]
  expect bars(tab, "Blue car 4") == ["Blue car 4, held up in rounds 2–3"]
}

test "case 4: a wait behind a vehicle that had moved counts against no parking" {
  tab = open_saved(written_moves(game_s))
  expect_waits_of_s(tab)
  tab.click("Blue car 4, held up in rounds 2–3")
  expect tab.is_visible("6 / 13")
  expect findings(tab)[1..] == ["R5 drove there in round 1, after its parking on move 3"]
  expect story(tab, "Red car 5 at H5–H6") == [
    "No delay counts against this parking.",
    "After it moved",
    "R4 waited for it in round 3",
    "B4 waited for it in rounds 2–3",
  ]
}

test "a finished try has waits too" {
  tab = open_finished_try_of_s()
  expect try_mark(tab) == "Try 1"
  expect_waits_of_s(tab)
}
