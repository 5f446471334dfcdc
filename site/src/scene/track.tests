import ../rules/poses { pose }
import ../rules/road { steered_route }

test "a parked vehicle is drawn over its own squares" {
  expect standing_at(pose(3, 1, :east, 3)).transform(0.0, 2.0) == "translate(250 150) rotate(0)"
  expect standing_at(pose(5, 0, :north, 2)).transform(0.0, 1.0) == "translate(550 100) rotate(-90)"
}

test "a vehicle follows its route round a corner" {
  track = Track(steered_route(pose(2, 4, :east, 3), [:straight, :left]))
  expect track.squares.map(it => (it.x, it.y)) == [(0, 4), (1, 4), (2, 4), (3, 4), (3, 3), (3, 2)]
  expect Stance { track, length: 3, front: 4.0 }.transform(0.0, 2.0)
    == "translate(300 400) rotate(-45) scale(0.71 1)"
  expect Stance { track, length: 3, front: 5.0 }.transform(0.0, 2.0)
    == "translate(350 350) rotate(-90)"
}

test "a vehicle that reverses faces back along its track" {
  track = Track(steered_route(pose(2, 4, :east, 2), [:straight]))
  stance = Stance { track, length: 2, front: 2.0, in_reverse: true }
  expect stance.transform(0.0, 1.0) == "translate(300 450) rotate(180)"
}
