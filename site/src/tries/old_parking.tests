import random
import ../rules/deck { Deck }
import ../rules/samples {
  careless_loading, game_f, game_g, game_t, legal_moves, played, written_moves,
}
import ../words { place_name, short_name }

fn written(move: Move?) -> Text {
  some(:park(vehicle, pose)) = move else return "none"
  "{short_name(vehicle)} {place_name(pose)}"
}

fn old_parking_after(real: Str, tried: Str) -> Text {
  written(old_parking(History.replayed(:puffin, written_moves(real)), played(written_moves(tried))))
}

const g_opening = "R4 H3–H4, B2 G2–G4, R5 G5–G6, B5 E3–F3"

test "a parking is open if it shuts out the same vehicles as it did" {
  expect old_parking_after(game_t, "R2 F2–F4, B3 A3–A5, R1 G1–G4, B4 E1–F1") == "R5 A1–A2"
}

test "a parking whose place is taken gives way to the next" {
  expect old_parking_after(game_g, "{g_opening}, R1 B6–E6") == "B3 D5–F5"
}

test "a parking isn't open if it's out of reach, or would shut out another vehicle" {
  expect old_parking_after(game_g, "{g_opening}, R1 A4–D4, B4 E6–F6, R3 D1–D3") == "none"
}

test "wherever game F's trailer is tried, Blue's old parking never leaves a van unpaid" {
  real = History.replayed(:puffin, written_moves(game_f))
  start = real.moments[2]
  var offers = Set<Text>()
  for tried in legal_moves(start).filter(move => move.vehicle() == real.moves[2].vehicle()) {
    game = start.after(tried) else panic("a listed move was refused")
    found = old_parking(real, game)
    expect written(found) == written(slow_old_parking(real, game))
    offers.add(written(found))

    next = game.after(found else continue) else panic("an illegal parking")
    expect samples.newly_shut_out(game, next).all(lost => next.earnings[lost] > 0)
  }

  expect offers == Set.of(["B4 A1–A2", "none"])
}

test "a parking that paid for a shut-out is open if it now shuts nothing out" {
  expect old_parking_after(game_f, "R4 A5–A6, B1 G1–G4, R1 H1–H4") == "B4 A1–A2"
}

// Goes through every legal move, for each of the real game's in turn.
fn slow_old_parking(real: History, game: Game) -> Move? {
  for index, earlier in real.moves {
    lost_then = samples.newly_shut_out(real.moments[index], real.moments[index + 1])
    for move in legal_moves(game) {
      if written(move) != written(earlier) { continue }
      next = game.after(move) else panic("a listed move was refused")
      lost_now = samples.newly_shut_out(game, next)
      paid_then = lost_then.filter(lost => real.moments[index + 1].earnings[lost] > 0)
      if lost_now.any(lost => paid_then.has(lost) and next.earnings[lost] == 0) { continue }
      if lost_now.all(lost => lost_then.has(lost)) { return move }
    }
  }

  none
}

test "old parkings agree with a plain search, in tries of crowded decks" {
  set_time_limit(2m)
  ferry = each(Deck.puffin, :selkie, :fulmar)
  var rng = random.new(1), turned_round = 0, lacking = 0
  for seed in 0..25 {
    real = careless_loading(ferry, seed)
    var game = Game(ferry)
    while game.phase == :loading {
      found = old_parking(real, game)
      expect written(found) == written(slow_old_parking(real, game))
      if found is none { lacking += 1 }
      if found is some(move) and not real.moves.has(move) { turned_round += 1 }

      moves = legal_moves(game)
      move = if found is some(again) and rng.below(3) > 0 {
        again
      } else {
        moves[rng.below(moves.size)]
      }

      game = game.after(move) else panic("an illegal parking")
    }
  }

  expect turned_round > 0 and lacking > 0
}
