// Steps and questions that the page's tests share.
import json
import test_tabs { BoundingBox, BrowserTab, css, open_blank_tab, open_tab, wait }
import ./engine/opponent { Skill }
import ./rules/deck { Deck }
import ./rules/fleet { Player }
import ./rules/game { Move }
import ./rules/samples { written_moves }
import ./setup { Setup }
import ./tries/games { SavedTry }

// Few frames make for quick tests.
pub fn open_page() -> BrowserTab {
  tab = open_tab("/")
  tab.set_frame_rate(5)
  tab
}

pub fn new_game(tab: BrowserTab, choices: [Str]) {
  tab.click("New game")
  for choice in choices { tab.click(choice) }
  tab.click("Start loading")
}

// A game between two people, on the Puffin.
pub fn open_duel() -> BrowserTab {
  tab = open_page()
  new_game(tab, ["A friend"])
  tab
}

// Opens the page on a game that was saved after these moves, or on the first of its tries. With no
// `rival`, it's between friends.
pub fn open_saved(
  moves: [Move],
  ferry: Deck = :puffin,
  rival: Skill? = none,
  side: Player = :red,
  tries: List<SavedTry> = [],
) -> BrowserTab {
  var fields: List<Text> = [
    `"setup":` + json.encode(Setup { deck: ferry, skill: rival, side }),
    `"moves":` + json.encode(moves),
  ]

  if tries.first() is some(shown) {
    fields += [`"tries":` + json.encode(tries), `"shown":` + json.encode(shown.slot)]
  }

  tab = open_page()
  tab.store(:local, "game", "\{{fields.join(",")}}")
  tab.reload()
  tab.set_frame_rate(5)
  tab
}

// A try for each list of moves, which branches from the real game's start.
pub fn tries_of(lines: [List<Move>]) -> List<SavedTry> {
  List.filled_by(lines.size, slot => SavedTry { slot, start: 0, vehicle: none, moves: lines[slot] })
}

// Opens the page on a finished try. This many are kept, and each repeats the real game.
pub fn open_with_tries(game: Str, count: Size) -> BrowserTab {
  moves = written_moves(game)
  open_saved(moves, tries: tries_of(List.filled(count, moves)))
}

// Picks a vehicle and a square, in either half of the game.
pub fn move(tab: BrowserTab, vehicle: Str, square: Str) {
  tab.click(vehicle)
  tab.click(square)
  wait(2s)
}

// Loads the Puffin as `full_load` in rules/samples.tests does.
pub fn load_fully(tab: BrowserTab) {
  tab.click("Lengthwise")
  move(tab, "Red car 4", "G1")
  move(tab, "Blue car 4", "F1")
  tab.click("Crosswise")
  for (vehicle, square) in [
    ("Red car 5", "G4"), ("Blue car 5", "G3"), ("Red van 2", "G5"), ("Blue van 2", "G6"),
    ("Red van 3", "D6"), ("Blue van 3", "D5"), ("Red trailer 1", "D3"), ("Blue trailer 1", "D4"),
  ] {
    move(tab, vehicle, square)
  }
}

// What the scoreboard says under each of a player's vehicles.
pub fn fleet(tab: BrowserTab, player: Str) -> Text {
  tab.texts(css(".dispatcher.{player} .fleet small")).join(", ")
}

pub fn heading(tab: BrowserTab) -> Text { tab.texts(css(".prompt h2, .result h2")).join("") }

pub fn advice(tab: BrowserTab) -> Text { tab.texts(css(".prompt .advice")).join("") }

pub fn on_deck(tab: BrowserTab) -> Int { tab.count(css("[data-vehicle]")) }

// A vehicle's row in the chart of delays.
pub fn lane(tab: BrowserTab, vehicle: Str) -> List<Text> {
  tab.texts(css("[data-lane='{vehicle}'] > *"))
}

pub fn findings(tab: BrowserTab) -> List<Text> { tab.texts(css(".findings h3, .findings li")) }

pub fn picked_bar(tab: BrowserTab) -> Text { tab.name_of(css(`.timeline [aria-pressed="true"]`)) }

// Each row of the Parkings table, as its parking, "Held rival" and "Held own".
pub fn parking_rows(tab: BrowserTab) -> List<Text> {
  tab.click("Parkings")
  tab.texts(css("tbody td")).chunks(4).map(cells => cells[1..].join(" "))
}

// All that a parking's story says below its title.
pub fn story(tab: BrowserTab, parking: Str) -> List<Text> {
  tab.click("Parkings")
  tab.click(parking)
  wait(2s)
  tab.texts(css(".findings :is(p, h4, li)"))
}

// Each line of the list of games.
pub fn listed_games(tab: BrowserTab) -> List<Text> { tab.texts(css(".game-list li")) }

pub fn comparison(tab: BrowserTab) -> List<Text> { tab.texts(css(".comparison > *")) }

// What the deck is marked as, which is nothing for the real game.
pub fn try_mark(tab: BrowserTab) -> Text { tab.texts(css(".try-mark")).join("") }

pub fn play_from(tab: BrowserTab, count: Int) {
  tab.type("Move", "{count}")
  tab.click("Play from here")
}

// The parking is named as in "Red trailer 1 at B3–E3".
pub fn try_another_place(tab: BrowserTab, parking: Str) {
  tab.click("Parkings")
  tab.click(parking)
  tab.click("Try another place")
}

// Moves Red's trailer in game G to the place that's centered on this square.
pub fn try_trailer_at(tab: BrowserTab, square: Str) {
  try_another_place(tab, "Red trailer 1 at E1–H1")
  tab.click(square)
  wait(2s)
}

pub fn picked(tab: BrowserTab) -> Text { tab.name_of(css(`.fleet [aria-pressed="true"]`)) }

pub fn scores(tab: BrowserTab) -> List<Text> { tab.texts(css(".score")) }

pub fn is_on_screen(box: BoundingBox, width: Int, height: Int) -> Bool {
  0.0 <= box.x <= F64(width) - box.width and 0.0 <= box.y <= F64(height) - box.height
}

// Plays game R's race, which follows `load_fully`, to its end unless it's given fewer moves.
pub fn race(tab: BrowserTab, moves: Size = 12) {
  for (vehicle, square) in [
    ("Blue car 4", "Ramp F"), ("Red car 4", "Ramp G"),
    ("Blue car 5", "Ramp G"), ("Red trailer 1", "Ramp F"),
    ("Blue trailer 1", "Ramp F"), ("Red car 5", "Ramp G"),
    ("Blue van 3", "E2"), ("Red van 2", "Ramp F"),
    ("Blue van 2", "Ramp F"), ("Red van 3", "Ramp G"),
    ("Blue van 3", "G2"), ("Blue van 3", "Ramp G"),
  ][..moves] {
    move(tab, vehicle, square)
  }
}

pub fn caption(tab: BrowserTab) -> Text { tab.texts(css(".caption")).join("") }

pub fn is_marked(tab: BrowserTab, blocker: Str) -> Bool {
  tab.count(css("[data-blocker='{blocker}'] .clash")) > 0
}

// The parking is given as in "B4 at E6–F6".
pub fn park_as_before(tab: BrowserTab, parking: Str) {
  tab.click("Park {parking} as before")
  wait(2s)
}

pub fn play_it_out(tab: BrowserTab) {
  tab.click("Play it out")
  wait(500ms)
}

pub fn hold(tab: BrowserTab, key: Str, repeats: Size = 4) {
  tab.key_down(key)
  for _ in 0..repeats { tab.key_repeat(key) }
  tab.key_up(key)
}

// The page as it first opens, on a touch screen.
pub fn open_touch_screen() -> BrowserTab {
  tab = open_blank_tab()
  tab.add_touch_screen()
  tab.visit("/")
  tab
}
