// Parking the vehicles.
import test_tabs { css, wait }
import ../helpers/opening { open_duel, open_touch_screen }
import ../helpers/readings { empty_fleet, fleet, heading, on_deck, signboard }
import ../helpers/steps { load_fully, move, new_game }

with test_tabs

test "the players take turns to park, and each vehicle is drawn where it was put" {
  tab = open_duel()
  expect heading(tab) == "Red to load"
  move(tab, "Red van 2", "G2")
  expect heading(tab) == "Blue to load" and tab.is_disabled("Red car 4")
  expect fleet(tab, "red") == "quay, F2–H2, quay, quay, quay"
  expect tab.attribute(css(`[data-vehicle="Red van 2"] > g`), "transform")
    == "translate(650 150) rotate(0)"
}

test "a whole deck can be loaded" {
  tab = open_duel()
  load_fully(tab)
  expect fleet(tab, "red") == "C3–F3, F5–H5, C6–E6, G1–G2, G4–H4"
  expect fleet(tab, "blue") == "C4–F4, F6–H6, C5–E5, F1–F2, G3–H3"
}

test "pointing shows the place and the way to it, and rotating changes both" {
  tab = open_duel()
  tab.hover("D3")
  expect tab.is_visible("Park at C3–F3")
  expect tab.attribute(css(".route"), "d")
    == "M-50 250L50 250L150 250L250 250L350 250L450 250L550 250"
  tab.click("Lengthwise")
  tab.hover("D3")
  expect tab.is_visible("Park at D2–D5")
  expect tab.attribute(css(".route"), "d")
    == "M-50 150L50 150L150 150L250 150L350 150L350 250L350 350L350 450"
}

test "clicking a square that's taken or out of reach does nothing" {
  tab = open_duel()
  tab.click("Lengthwise")
  move(tab, "Red trailer 1", "G2")
  tab.click("Crosswise")
  move(tab, "Blue van 2", "G5")
  tab.click(each("G2", "H1"))
  wait(2s)
  expect heading(tab) == "Red to load" and fleet(tab, "red") == "G1–G4, quay, quay, quay, quay"
}

test "a finger's first tap shows the place, and its second parks there" {
  tab = open_touch_screen()
  tab.tap("D3")
  tab.tap("D4")
  expect heading(tab) == "Red to load" and tab.is_visible("Park at C4–F4")
  tab.tap("D4")
  wait(2s)
  expect fleet(tab, "red") == "C4–F4, quay, quay, quay, quay"
}

test "each ferry's exit is drawn against the squares that lead to it" {
  set_time_limit(2m)
  (ferry, first, last) =
    each(("Puffin", "F1", "G1"), ("Selkie", "E6", "F6"), ("Fulmar", "G1", "H1"))
  tab = open_duel()
  new_game(tab, [ferry])

  sill = tab.bounding_box(css(".board .exit .plate"))
  (left, right) = (tab.bounding_box(first), tab.bounding_box(last))
  expect (sill.x - left.x).abs() < 2.0 and (sill.x + sill.width - right.x - right.width).abs() < 2.0
  expect (sill.y - left.y).abs() < 1.1 * left.height
}

test "the opening banner gives way to the pointer, and the signboard counts the queue" {
  tab = open_duel()
  expect tab.is_visible("Pack the deck, then race off it")
  expect signboard(tab) == ["Loading", "10 to go"]
  tab.hover("D3")
  expect not tab.is_visible("Pack the deck, then race off it") and tab.is_visible("Park at C3–F3")
  tab.click("D3")
  wait(2s)
  expect signboard(tab) == ["Loading", "9 to go"]
}

test "a right-click rotates the vehicle, and parks nothing" {
  tab = open_duel()
  tab.hover("D3")
  for (offer, button) in [("Park at D2–D5", "Crosswise"), ("Park at C3–F3", "Lengthwise")] {
    tab.right_click("D3")
    wait(2s)
    expect tab.is_visible(offer) and tab.is_visible(button)
    expect on_deck(tab) == 0 and fleet(tab, "red") == empty_fleet
  }
}
