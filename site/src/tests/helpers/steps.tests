// What a player does on the page.
import test_tabs { BrowserTab, css, wait }
import ./readings { on_deck, picked }

pub fn new_game(tab: BrowserTab, choices: [Str]) {
  tab.click("New game")
  for choice in choices { tab.click(choice) }
  tab.click("Start loading")
}

// Picks a vehicle and a square, in either half of the game.
pub fn move(tab: BrowserTab, vehicle: Str, square: Str) {
  tab.click(vehicle)
  tab.click(square)
  wait(2s)
}

// Loads the Puffin as `full_load` in rules/samples.tests does.
pub fn load_fully(tab: BrowserTab) {
  tab.click("Lengthwise")
  move(tab, "Red car 4", "G1")
  move(tab, "Blue car 4", "F1")
  tab.click("Crosswise")
  for (vehicle, square) in [
    ("Red car 5", "G4"), ("Blue car 5", "G3"), ("Red van 2", "G5"), ("Blue van 2", "G6"),
    ("Red van 3", "D6"), ("Blue van 3", "D5"), ("Red trailer 1", "D3"), ("Blue trailer 1", "D4"),
  ] {
    move(tab, vehicle, square)
  }
}

// Plays game R's race, which follows `load_fully`, to its end unless it's given fewer moves.
pub fn race(tab: BrowserTab, moves: Size = 12) {
  for (vehicle, square) in [
    ("Blue car 4", "Ramp F"), ("Red car 4", "Ramp G"),
    ("Blue car 5", "Ramp G"), ("Red trailer 1", "Ramp F"),
    ("Blue trailer 1", "Ramp F"), ("Red car 5", "Ramp G"),
    ("Blue van 3", "E2"), ("Red van 2", "Ramp F"),
    ("Blue van 2", "Ramp F"), ("Red van 3", "Ramp G"),
    ("Blue van 3", "G2"), ("Blue van 3", "Ramp G"),
  ][..moves] {
    move(tab, vehicle, square)
  }
}

pub fn play_from(tab: BrowserTab, count: Int) {
  tab.type("Move", "{count}")
  tab.click("Play from here")
}

// The parking is named as in "Red trailer 1 at B3–E3".
pub fn try_another_place(tab: BrowserTab, parking: Str) {
  tab.click("Parkings")
  tab.click(parking)
  tab.click("Try another place")
}

// Moves Red's trailer in game G to the place that's centered on this square.
pub fn try_trailer_of_g_at(tab: BrowserTab, square: Str) {
  try_another_place(tab, "Red trailer 1 at E1–H1")
  tab.click(square)
  wait(2s)
}

// The parking is given as in "B4 at E6–F6".
pub fn park_as_before(tab: BrowserTab, parking: Str) {
  tab.click("Park {parking} as before")
  wait(2s)
}

pub fn play_it_out(tab: BrowserTab) {
  tab.click("Play it out")
  wait(500ms)
}

// Tries Red's trailer at G1–G4 in game T, and plays that try to its end by hand.
pub fn finish_a_try_of_t(tab: BrowserTab) {
  try_another_place(tab, "Red trailer 1 at B3–E3")
  expect on_deck(tab) == 2 and picked(tab) == "Red trailer 1" and tab.is_disabled("Undo")
  tab.click("Lengthwise")
  move(tab, "Red trailer 1", "G2")
  for parking in ["B4 at E1–F1", "R5 at A1–A2"] { park_as_before(tab, parking) }

  for (vehicle, square) in [
    ("Red trailer 1", "Ramp G"), ("Blue car 4", "Ramp F"), ("Red van 2", "Ramp F"),
    ("Blue van 3", "F3"), ("Red car 5", "H2"), ("Blue van 3", "Ramp F"), ("Red car 5", "Ramp G"),
  ] {
    move(tab, vehicle, square)
  }
}

// Starts a try just before game T's last move, and makes that move again.
pub fn try_the_last_move_of_t(tab: BrowserTab) {
  play_from(tab, 15)
  tab.click(css(".prompt .primary"))
  wait(2s)
}

pub fn press_each(tab: BrowserTab, keys: Str) {
  for key in keys.words() { tab.press(key) }
  wait(2s)
}

pub fn hold(tab: BrowserTab, key: Str, repeats: Size = 4) {
  tab.key_down(key)
  for _ in 0..repeats { tab.key_repeat(key) }
  tab.key_up(key)
}

// Taps this point of the window, whatever is there, and lets a second go by.
pub fn tap_at(tab: BrowserTab, x: F64, y: F64) {
  front = css(if tab.count(css("dialog")) == 0 { "html" } else { "dialog" })
  box = tab.bounding_box(front)

  // A test can't tap a dialog's backdrop or its rounded edge, neither of which has a control.
  (left, top, edge) = (x - box.x, y - box.y, 5.0)
  if front == css("html") or (edge < left < box.width - edge and edge < top < box.height - edge) {
    tab.finger_down(front, left, top)
    tab.finger_up()
  }

  wait(1s)
}

// Presses the key on this control, and five more times wherever the focus goes, a second apart.
pub fn press_slowly(tab: BrowserTab, control: Str, key: Str) {
  tab.focus(control)
  for _ in 0..6 {
    tab.press(key)
    wait(1s)
  }
}
