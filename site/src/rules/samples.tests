// Games that several files' tests share.
import random
import ../words { place_name, short_name }
import ./deck { Deck }
import ./fleet { Vehicle, all_vehicles }
import ./game { Game, Move }
import ./history { History }
import ./poses { pose }
import ./road { end_of }

// The Puffin's ramp is above columns F and G. This loads her as follows.
//
//        A  B  C  D  E  F  G  H
//     1  .  .  .  .  .  B4 R4 .
//     2  .  .  .  .  .  B4 R4 .
//     3  .  .  R1 R1 R1 R1 B5 B5
//     4  .  .  B1 B1 B1 B1 R5 R5
//     5  .  .  B3 B3 B3 R2 R2 R2
//     6  .  .  R3 R3 R3 B2 B2 B2
pub fn full_load() -> List<Move> {
  [
    :park(3, pose(6, 0, :north, 2)),
    :park(8, pose(5, 0, :north, 2)),
    :park(4, pose(7, 3, :east, 2)),
    :park(9, pose(7, 2, :east, 2)),
    :park(1, pose(7, 4, :east, 3)),
    :park(6, pose(7, 5, :east, 3)),
    :park(2, pose(4, 5, :east, 3)),
    :park(7, pose(4, 4, :east, 3)),
    :park(0, pose(5, 2, :east, 4)),
    :park(5, pose(5, 3, :east, 4)),
  ]
}

// The same loading, written out.
pub const full_deck =
  "R4 G1–G2, B4 F1–F2, R5 G4–H4, B5 G3–H3, R2 F5–H5, B2 F6–H6, R3 C6–E6, B3 C5–E5, R1 C3–F3, "
    + "B1 C4–F4"

expect written_moves(full_deck) == full_load()

// All ten vehicles get ashore from that deck, and Red wins.
pub const game_r = full_deck
  + ", B4 ashore, R4 ashore, B5 ashore, R1 ashore, B1 ashore, R5 ashore, B3 E2–E4, R2 ashore, "
  + "B2 ashore, R3 ashore, B3 E2–G2, B3 ashore"

// Blue has only column A left, and each place there shuts vehicles out.
pub const wall = "R4 A5–A6, B4 G1–G2, R1 B1–B4"

// Wherever Red parks now, Blue's trailer is shut out.
pub const tight_deck = "R5 E3–F3, B2 A1–C1, R4 A5–B5, B3 D2–D4, R1 C6–F6, B4 A3–A4"

// Each place for Red's trailer shuts something out, but there's one for a van that doesn't.
pub const room_for_a_van = "R5 B6–C6, B3 B2–B4, R4 F2–F3, B2 D5–F5"

// All ten vehicles are stuck at the end of this game.
pub const game_g =
  "R4 H3–H4, B2 G2–G4, R5 G5–G6, B5 E3–F3, R1 E1–H1, B4 E6–F6, R3 D1–D3, B3 D5–F5, R2 D4–F4, "
    + "B1 C2–C5, B4 A5–A6, R5 F6–G6, B4 A5–B5, R5 H5–H6, B4 A2–A3, R4 H2–H3, B2 G3–G5, R4 E2–F2, "
    + "B4 B1–C1, R5 G2–H2"

// Red's car 5 shuts out the five vehicles that are left, and Blue wins.
pub const game_t =
  "R2 F2–F4, B3 A3–A5, R1 B3–E3, B4 E1–F1, R5 A1–A2, R2 F2–H2, B4 E1–E2, R2 F2–F4, B4 D1–E1, "
    + "R5 D2–E2, B3 E5–G5, R2 ashore, B3 ashore, R5 ashore, B4 ashore, R1 ashore"

// Red's car 5 only gets in anyone's way once it has driven to F2–G2.
pub const game_s =
  "R4 A2–B2, B4 A3–B3, R5 H5–H6, B5 A4–A5, B5 C5–D5, R5 F2–G2, B5 D5–E5, R4 C2–D2, B5 E5–F5, "
    + "R5 ashore, B4 ashore, R4 ashore, B5 ashore"

// In games B, C and D, as in S, the fourth parking shuts out the vans and trailers.

// R5 is in the way both before and after it moves.
pub const game_b =
  "R4 A2–B2, B4 A3–B3, R5 F2–G2, B5 A4–A5, B4 C2–C3, R5 F2–F3, B4 C2–D2, R5 ashore, B4 ashore, "
    + "R4 ashore, B5 F1–G1, B5 ashore"

// R5 drives off, and comes back to where it parked.
pub const game_c =
  "R4 A2–B2, B4 A3–B3, R5 F2–G2, B5 A4–A5, B5 F5–G5, R5 D2–E2, B4 E4–E5, R5 F2–F3, B4 F1–G1, "
    + "R5 F2–G2, B4 ashore, R5 ashore, B5 ashore, R4 ashore"

// R4 stays where it parked while the others move.
pub const game_d =
  "R4 A2–B2, B4 A3–B3, R5 F2–G2, B5 A4–A5, B4 H1–H2, R5 D1–D2, B4 F3–G3, R5 F2–G2, B4 F3–F4, "
    + "R5 ashore, B4 ashore, R4 ashore, B5 G2–H2, B5 ashore"

// Red's van 2 waits behind Red's car 5 for the first eight rounds.
pub const game_w =
  "R5 F2–G2, B4 G5–G6, R2 C2–E2, B3 B1–D1, R1 A3–A6, B5 B5–C5, R4 F3–G3, R4 F5–F6, B4 G4–G5, "
    + "R4 C6–D6, B4 C4–D4, R4 G5–G6, B5 E3–E4, R1 B6–E6, B3 A1–A3, R4 G3–G4, B5 E3–F3, R1 H2–H5, "
    + "B4 F4–F5, R1 H1–H4, B3 B4–D4, R5 ashore, B5 F2–F3, R1 C1–F1, B3 C4–E4, R1 ashore, "
    + "B5 ashore, R4 F1–G1, B4 G3–H3, R2 E2–G2, B4 H1–H2, R4 ashore, B3 F4–F6, R2 ashore, "
    + "B4 F1–G1, B4 ashore, B3 F3–H3, B3 F1–F3, B3 ashore"

// Blue's van 2 is behind Red's car 4 alone in rounds 2 to 4, and its route changes after round 2.
pub const game_v =
  "R3 H1–H3, B4 G5–H5, R4 B2–B3, B5 E4–F4, R2 B4–B6, B2 A3–A5, R5 E1–F1, R3 F3–H3, B5 C4–C5, "
    + "R5 ashore, B5 E2–F2, R2 E4–G4, B4 D2–D3, R4 C1–D1, B5 F1–F2, R4 D1–E1, B4 D3–E3, R2 B2–B4, "
    + "B5 ashore, R2 B2–D2, B4 E2–E3, R3 ashore, B2 B5–D5, R4 F1–G1, B2 C5–E5, R4 ashore, "
    + "B2 ashore, B4 E1–E2, B4 E1–F1, R2 C2–E2, B4 ashore, R2 ashore"

// Blue's car 4 makes a forced shut-out of all four vans, which pays each side 120.
pub const game_f =
  "R4 A5–A6, B1 G1–G4, R1 B1–B4, B4 A1–A2, R5 A3–A4, R1 C1–F1, B1 ashore, R1 ashore, B4 E1–F1, "
    + "R5 E2–F2, B4 ashore, R5 ashore, R4 E1–F1, R4 ashore"

pub fn played(moves: [Move], ferry: Deck = :puffin) -> Game {
  var game = Game(ferry)
  for move in moves { game = game.after(move) else panic("an illegal move") }
  game
}

pub fn legal_moves(game: Game) -> List<Move> {
  game.turn.fleet().flat_map(vehicle => match game.phase {
    :loading if game.position.is_waiting(vehicle) =>
      game.position.ways_to_park(vehicle).map(route => Move.park(vehicle, end_of(route)))
    :racing => game.position.maneuvers_of(vehicle).map(maneuver => Move.drive(vehicle, maneuver))
    else => []
  })
}

// The moves of a game on the Puffin, given by where each vehicle stops, as in "R4 A2–B2, B4
// ashore".
pub fn written_moves(text: Str) -> List<Move> {
  var history = History(:puffin)
  for written in text.split_text(", ") {
    (name, some(place)) = written.cut(' ') else panic("a move with no place")
    vehicle = all_vehicles.first_where(it => short_name(it) == name) else panic("no such vehicle")
    game = history.latest()
    move = legal_moves(game).first_where(it => {
      it.vehicle() == vehicle and stopping_place(game, it) == place
    }) else panic("no legal move stops there")

    if not history.play(move) { panic("a listed move was refused") }
  }

  history.moves
}

fn stopping_place(game: Game, move: Move) -> Text {
  next = game.after(move) else panic("an illegal move")
  next.position.layout.pose_of(move.vehicle()).map(place_name) else "ashore"
}

// A game in which both players move at random. They mostly park toward the bow, so that the deck
// fills up.
pub fn random_history(ferry: Deck, seed: Int) -> History {
  var rng = random.new(seed), history = History(ferry)
  while history.latest().phase != :over {
    move =
      rng.sample(legal_moves(history.latest()), 6).max_by(nearness_to_bow) else panic("no move")
    if not history.play(move) { panic("a listed move was refused") }
  }

  history
}

// The first random game that ends in gridlock, or else the first that doesn't.
pub fn random_ending(ferry: Deck, is_gridlocked: Bool) -> History {
  var seed = 0
  while random_history(ferry, seed).latest().is_gridlocked() != is_gridlocked { seed += 1 }
  random_history(ferry, seed)
}

// The number of moves before the race.
pub fn race_start(history: History) -> Size {
  history.moments.find_where(game => game.phase == :racing) else panic("no race")
}

fn nearness_to_bow(move: Move) -> Int {
  if move is :park(_, place) { place.aligned().back().x } else { 0 }
}

pub fn random_game(ferry: Deck, seed: Int) -> List<Game> { random_history(ferry, seed).moments }

// The loading of a game in which both players park anywhere, so that the stern is soon crowded.
pub fn careless_loading(ferry: Deck, seed: Int) -> History {
  var rng = random.new(seed), history = History(ferry)
  while history.latest().phase == :loading {
    moves = legal_moves(history.latest())
    if not history.play(moves[rng.below(moves.size)]) { panic("a listed move was refused") }
  }

  history
}

pub fn newly_shut_out(before: Game, after: Game) -> List<Vehicle> {
  all_vehicles.filter(vehicle => {
    before.position.layout.places[vehicle] != :shut_out
      and after.position.layout.places[vehicle] == :shut_out
  })
}
