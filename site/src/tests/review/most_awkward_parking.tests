// Which parking is named as the most awkward, and where.
import test_tabs { css, wait }
import ../../engine/chart { Chart }
import ../../review/delays { find_delays }
import ../../review/tally { most_awkward }
import ../../rules/deck { Deck }
import ../../rules/fleet { name_of, owner_of }
import ../../rules/samples { game_d, game_g, game_r, game_s, random_ending, written_moves }
import ../helpers/opening { open_saved }
import ../helpers/readings { banner_naming, findings, heading, on_deck, parking_rows, story }

with test_tabs

test "the end of a game points to the most awkward parking" {
  tab = open_saved(written_moves(game_r))
  expect tab.texts(css(".banner strong, .banner p")) == [
    "Well dispatched, Red!",
    "The most awkward parking was Red van 2 at F5–H5. It held Blue up 7 times.",
  ]
  tab.click("See that parking")
  wait(2s)
  expect findings(tab)[0] == "On move 5, Red van 2 parked at F5–H5"
    and tab.count(css(".banner")) == 0
}

test "a gridlock points to the most awkward parking too" {
  tab = open_saved(written_moves(game_g))
  expect heading(tab) == "A draw, at 0 each" and tab.is_visible("Gridlock") and on_deck(tab) == 10
  expect tab.is_visible(
    "The most awkward parking was Red trailer 1 at E1–H1. It held Blue up 25 times."
  )
  tab.click("See that parking")
  wait(2s)
  expect findings(tab)[0] == "On move 5, Red trailer 1 parked at E1–H1"
}

test "no parking is the most awkward if every delay came after its blocker had moved" {
  tab = open_saved(written_moves(game_s))
  expect heading(tab) == "Red wins, 270 to 66"
  expect tab.texts(css(".banner strong")) == ["Well dispatched, Red!"]
  expect banner_naming(tab) == []
  expect parking_rows(tab) == ["R4 A2–B2 0 0", "B4 A3–B3 0 0", "R5 H5–H6 0 0", "B5 A4–A5 0 0"]
}

test "a parking counts for as long as its vehicle stays put, and a tie goes to the earlier one" {
  tab = open_saved(written_moves(game_d))
  expect banner_naming(tab) == [
    "The most awkward parking was Red car 4 at A2–B2. It held Blue up 1 time.",
    "See that parking",
  ]
  expect parking_rows(tab) == ["R4 A2–B2 1 0", "R5 F2–G2 1 1", "B4 A3–B3 0 0", "B5 A4–A5 0 0"]
  expect story(tab, "Red car 4 at A2–B2") == ["B5 waited for it in round 3"]
}

test "however a game ends, the page names its most awkward parking once, and leads to its story" {
  set_time_limit(2m)
  ferry = each(Deck.puffin, Deck.selkie, Deck.fulmar)
  history = random_ending(ferry, each(false, true))
  worst = most_awkward(history, find_delays(Chart(ferry), history)) else panic("no delays")
  (name, rival) = (name_of(worst.vehicle), owner_of(worst.vehicle).rival().title)
  times = worst.rival_delays.with_noun("time", "times")

  tab = open_saved(history.moves, ferry)
  expect tab.texts(css("p")).filter(text => text.contains("awkward"))
    == ["The most awkward parking was {name} at {worst.place}. It held {rival} up {times}."]
  tab.click("See that parking")
  wait(2s)
  expect tab.texts(css(".findings h3")) == ["On move {worst.move}, {name} parked at {worst.place}"]
}
