// What a shut-out pays, and what the page says of it.
import test_tabs { BrowserTab, css, wait }
import ../../engine/opponent { Skill }
import ../../rules/deck { Deck }
import ../../rules/fleet as fleets { Player, name_of }
import ../../rules/samples {
  careless_loading, newly_shut_out, room_for_a_van, tight_deck, wall, written_moves,
}
import ../../words { place_name, square_name }
import ../helpers/opening { open_duel, open_saved }
import ../helpers/readings { advice, fleet, heading, lane, scores }
import ../helpers/steps { move }

with test_tabs

const no_choice = "Every place shuts something out, so you lose no fare by it."

// Points at a place that lies across the ship.
fn point(tab: BrowserTab, vehicle: Str, square: Str) {
  if tab.is_visible("Lengthwise") { tab.click("Lengthwise") }
  tab.click(vehicle)
  tab.hover(square)
}

fn park(tab: BrowserTab, vehicle: Str, square: Str) {
  point(tab, vehicle, square)
  tab.click(square)
  wait(2s)
}

test "a parking that shuts vehicles out is warned of, and then paid for" {
  tab = open_duel()
  move(tab, "Red car 4", "A2")
  move(tab, "Blue car 4", "A3")
  tab.click("Lengthwise")
  tab.click("Red car 5")
  tab.hover("A4")
  expect advice(tab) == "Parking here shuts out 7 vehicles, which pays Blue 240."
  tab.click("A4")
  wait(2s)
  expect tab.is_visible("Red shut out 7 vehicles, which pays Blue 240.")
  expect scores(tab) == ["0", "240"]
  expect fleet(tab, "blue") == "out +80, out +60, out +60, A3–B3, out +40"
}

test "after a wall, each vehicle that's shut out earns its top fare" {
  tab = open_saved(written_moves(wall))
  expect tab.is_visible(no_choice)
  point(tab, "Blue car 5", "A2")
  expect tab.is_visible("Park at A2–A3") and tab.is_visible(no_choice)
  expect advice(tab) == "Parking here shuts out 6 vehicles, which pays Red 160 and Blue 200."

  park(tab, "Blue car 5", "A2")
  expect scores(tab) == ["160", "200"]
  expect fleet(tab, "red") == "B1–B4, out +60, out +60, A5–A6, out +40"
  expect fleet(tab, "blue") == "out +80, out +60, out +60, G1–G2, A2–A3"
  expect tab.is_visible("Blue shut out 6 vehicles, which pays Red 160 and Blue 200.")
}

test "a saved game that had a wall keeps its moves, and is scored as a forced shut-out" {
  race = "B4 ashore, R1 D4–G4, B5 F1–G1, R4 F3–G3, B5 ashore, R4 ashore, R1 ashore"
  tab = open_saved(written_moves("{wall}, B5 A2–A3, {race}"))
  expect heading(tab) == "Blue wins, 276 to 264" and tab.is_visible("11 / 11")
  expect lane(tab, "Blue trailer 1") == ["B1", "+80", "shut out, and left on the quay"]
}

test "a forced shut-out can be undone, and a last place that shuts out nothing pays nothing" {
  tab = open_saved(written_moves(wall))
  park(tab, "Blue car 5", "A1")
  expect scores(tab) == ["120", "200"]
  expect fleet(tab, "red") == "B1–B4, out +60, out +60, A5–A6, quay"
  expect fleet(tab, "blue") == "out +80, out +60, out +60, G1–G2, A1–A2"
  tab.click("Undo")
  expect scores(tab) == ["0", "0"] and tab.is_visible(no_choice)

  park(tab, "Blue car 5", "A1")
  expect heading(tab) == "Red to load" and not tab.is_visible(no_choice)
  park(tab, "Red car 5", "A3")
  expect fleet(tab, "red") == "B1–B4, out +60, out +60, A5–A6, A3–A4"
  expect scores(tab) == ["120", "200"] and heading(tab) == "Red to move"
}

test "a shut-out is still forced if the player takes a place that shuts out more than it must" {
  (square, place, outcome, paid) = each(
    ("C4", "C3–C5", "Blue trailer 1, which pays Blue 80.", "0 to 80"),
    ("C3", "C2–C4", "Red van 3 and Blue trailer 1, which pays Red 60 and Blue 80.", "60 to 80"),
  )

  tab = open_saved(written_moves(tight_deck))
  expect tab.is_visible(no_choice)
  point(tab, "Red van 2", square)
  expect tab.is_visible("Park at {place}") and advice(tab) == "Parking here shuts out {outcome}"
  park(tab, "Red van 2", square)
  expect scores(tab).join(" to ") == paid and tab.is_visible("Red shut out {outcome}")
}

test "a shut-out isn't forced if another of the player's vehicles could have avoided it" {
  tab = open_saved(written_moves(room_for_a_van))
  point(tab, "Red trailer 1", "A4")
  expect not tab.is_visible(no_choice)
  expect advice(tab)
    == "Parking here shuts out Red van 2, Red van 3 and Blue trailer 1, which pays Blue 80."

  park(tab, "Red trailer 1", "A4")
  expect fleet(tab, "red") == "A3–A6, out +0, out +0, F2–F3, B6–C6"
  expect scores(tab) == ["0", "80"]
}

// Red does better to have its own van shut out for 60 than to bring it aboard.
test "the hint, the estimate and the computer go by what a forced shut-out pays" {
  tab = open_saved(written_moves(tight_deck))
  tab.click("Hint")
  expect tab.is_visible("Park at C2–C4") and tab.texts(css(".balance strong")) == ["Red by 12"]
  tab.close()

  rival = each(Skill.bosun, Skill.captain)
  watched = open_saved(written_moves(tight_deck), rival: rival, side: :blue)
  wait(2s)
  expect fleet(watched, "red") == "C6–F6, C2–C4, out +60, A5–B5, E3–F3"
}

// What a sentence such as "…, which pays Red 60 and Blue 80." gives a player.
fn said_pay(sentence: Str, player: Player) -> Int {
  (_, some(payments)) = sentence.cut_text("which pays ") else return 0
  (_, some(rest)) = payments.cut_text("{player.title} ") else return 0
  rest.replace(".", "").cut(' ').0.to_int() else panic("no amount")
}

fn points(tab: BrowserTab) -> List<Int> {
  scores(tab).map(score => score.to_int() else panic("no score"))
}

test "in any game, a shut-out pays each side what the advice and the notice say" {
  set_time_limit(2m)
  ferry = each(Deck.puffin, Deck.selkie, Deck.fulmar)
  history = careless_loading(ferry, each(0, 4, 9))
  for count, move in history.moves {
    :park(vehicle, pose) = move else break
    game = history.moments[count]
    if newly_shut_out(game, history.moments[count + 1]).is_empty() { continue }
    tab = open_saved(history.moves[..count], ferry)
    if not pose.heading.is_lengthwise() { tab.click("Lengthwise") }
    tab.click(name_of(vehicle))
    square = square_name(pose.aligned().squares()[(pose.length - 1) / 2])
    tab.hover(square)
    expect tab.is_visible("Park at {place_name(pose)}")
    (warning, before) = (advice(tab), points(tab))

    tab.click(square)
    wait(2s)
    expect tab.is_visible(warning.replace("Parking here shuts", "{game.turn.title} shut"))
    for player in Player.all {
      expect points(tab)[Int(player)] - before[Int(player)] == said_pay(warning, player)
    }

    tab.close()
  }
}
