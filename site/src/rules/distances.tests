import ./maneuver { Maneuver, maneuvers_on }
import ./poses { pose }

test "distances are counted from whichever end is nearer" {
  distances = Distances(:puffin)
  expect distances.from(pose(5, 0, :north, 2)) == 1
  expect distances.from(pose(5, 5, :south, 3)) == 4
  expect distances.from(pose(1, 5, :east, 2)) == 4 + 6
  expect distances.from(pose(5, 1, :east, 3)) == 2
}

test "driving past the ramp or away from it is a detour" {
  distances = Distances(:puffin)
  parked = pose(4, 3, :east, 2)
  expect not distances.is_detour(Maneuver { steer: :straight }.route(parked))
  expect not distances.is_detour(Maneuver { steer: :left }.route(parked))
  expect distances.is_detour(Maneuver { steer: :right }.route(parked))
  expect distances.is_detour(Maneuver { in_reverse: true, steer: :straight }.route(parked))
  expect distances.is_detour(Maneuver { before: 3, steer: :right }.route(parked))
}

test "a vehicle that has the deck to itself never needs a detour" {
  ferry = each(Deck.puffin, Deck.selkie, Deck.fulmar)
  distances = Distances(ferry)
  road = Road { deck: ferry, ramp: ferry.exit_ramp() }
  for place in all_places(ferry) {
    expect maneuvers_on(road, place).any(maneuver => not distances.is_detour(maneuver.route(place)))
  }
}
