import ./rules/game { Move }
import ./rules/maneuver { Maneuver }
import ./rules/samples { full_load, played, random_game }

fn news_of(moves: [Move]) -> List<Text> {
  (before, after) = (played(moves[..moves.size - 1]), played(moves))
  [describe_move(before, after)] + notices(before, after)
}

test "each kind of move has its own words" {
  expect news_of(full_load()[..1]) == ["Red car 4 parked at G1–G2."]
  expect news_of(full_load()) == [
    "Blue trailer 1 parked at C4–F4.",
    "The ramp is opening. Blue was last on, and so is due to move first.",
  ]
  expect news_of(full_load() + [:drive(8, Maneuver { steer: :straight })])
    == ["Blue car 4 went ashore for 40."]
  expect news_of(full_load() + [:drive(7, Maneuver { in_reverse: true, steer: :straight })])
    == ["Blue van 3 took a detour to B5–D5."]
}

test "a missed turn is announced just when a player who's still aboard can't move" {
  moments = random_game(:puffin, each(0..3))
  for i in 1..moments.size {
    (before, after) = (moments[i - 1], moments[i])
    if before.phase != :racing or after.phase != :racing { continue }
    rival = before.turn.rival()
    aboard = rival.fleet().filter(vehicle => after.position.layout.places[vehicle] is :parked(_))
    is_stuck = aboard.size > 0 and aboard.all(it => after.position.maneuvers_of(it).is_empty())
    expect notices(before, after)
      == if is_stuck { ["{rival.title} has no legal move, and misses a turn."] } else { [] }
  }
}
