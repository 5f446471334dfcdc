import ../rules/game { Move }
import ../rules/maneuver { Maneuver }
import ../rules/poses { pose }
import ../rules/samples { full_load }

fn difference(real: [Move], tried: [Move]) -> Size? {
  histories = [History.replayed(:puffin, real), History.replayed(:puffin, tried)]
  expect histories[0].moves == real and histories[1].moves == tried
  first_difference(histories[0], histories[1])
}

test "a move differs in its vehicle or its squares, and not in which way it faces" {
  real = [Move.park(3, pose(4, 2, :south, 2))]
  expect difference(real, [:park(3, pose(4, 1, :north, 2))]) is none
  expect difference(real, [:park(4, pose(4, 2, :south, 2))]) == 0
  expect difference(real, [:park(3, pose(4, 2, :north, 2))]) == 0
  expect difference(real, []) is none
}

test "going ashore is the same move by either lane" {
  opening = full_load() + [
    :drive(8, Maneuver { steer: :straight }),
    :drive(3, Maneuver { steer: :straight }),
    :drive(9, Maneuver { in_reverse: true, steer: :right, after: 2 }),
  ]
  by_lane_f = opening + [:drive(0, Maneuver { steer: :left })]
  expect difference(by_lane_f, opening + [:drive(0, Maneuver { before: 1, steer: :left })]) is none
  expect difference(by_lane_f, opening + [:drive(0, Maneuver { steer: :straight })]) == 13
}
