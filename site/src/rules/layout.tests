import ./boarding { ways_to_park }
import ./poses { pose }

test "a parked vehicle is in everyone's way but its own" {
  var layout = Layout(:puffin)
  route = ways_to_park(layout.road_in(6), 3)[0]
  layout.park(6, route)

  parked = layout.pose_of(6) else panic("it wasn't parked")
  expect parked == end_of(route) and layout.pose_of(0) is none
  expect layout.road_in(0).others == [parked] and layout.road_out(6).others == []
  expect parked.squares().all(square => layout.vehicle_on(square) == 6)
  expect layout.vehicle_on(parked.stepped(:straight).front) is none
}

test "a vehicle that reverses still faces the same way" {
  route: Route = [pose(3, 2, :west, 2), pose(2, 2, :west, 2)]
  expect place_after(route, true) == :parked(pose(3, 2, :east, 2))
  expect place_after(route, false) == :parked(pose(2, 2, :west, 2))
}
