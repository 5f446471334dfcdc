// All that decides which moves there are, whoever's turn it is.
import ./boarding {
  fits_on_empty_deck, fewer_ways_to_park, is_way_to_park, same_ways_to_park, ways_to_park,
}
import ./deck { Deck }
import ./distances { Distances }
import ./fleet { Player, Vehicle, all_vehicles, length_of, owner_of }
import ./geometry { Pose }
import ./layout { Layout, is_moved }
import ./maneuver {
  Maneuver, all_maneuvers, is_legal_maneuver, maneuvers_on, same_maneuver_same_route,
  straight_run_is_short,
}
import ./road { Route, end_of, keeps_clear_of }

// Without a limit on detours, whoever led could plug the ramp and shuffle about for ever.
pub const detours_each = 2

// `detours` has the number that each player has left.
pub data Position { layout: Layout, distances: Distances, detours: [Int; 2] }

pub fn Position.new(ferry: Deck) -> Position {
  claim result.layout.deck == ferry and result.detours == [detours_each; 2]
  claim every vehicle: Vehicle {
    result.is_waiting(vehicle) and result.has_way_to_park(vehicle)
  }

  prove every vehicle: Vehicle {
    any route: Route {
      is_way_to_park(Layout(ferry).road_in(vehicle), length_of(vehicle), route)
    }
  } by {
    fits_on_empty_deck(Layout(ferry).road_in(vehicle), length_of(vehicle))
  }

  Position { layout: Layout(ferry), distances: Distances(ferry), detours: [detours_each; 2] }
}

pub spec fn Position.is_same_ferry(self, other: Position) -> Bool {
  @layout.deck == other.layout.deck and identical(@distances, other.distances)
}

pub fn Position.detours_left(self, player: Player) -> Int { @detours[Int(player)] }

pub fn Position.is_waiting(self, vehicle: Vehicle) -> Bool { @layout.places[vehicle] == :waiting }

pub fn Position.has_queue(self, player: Player) -> Bool {
  claim result == any vehicle: Vehicle { owner_of(vehicle) == player and @is_waiting(vehicle) }

  player.fleet().any(vehicle => @is_waiting(vehicle))
}

pub fn Position.ways_to_park(self, vehicle: Vehicle) -> List<Route> {
  ways_to_park(@layout.road_in(vehicle), length_of(vehicle))
}

pub spec fn Position.is_way_to_park(self, vehicle: Vehicle, route: Route) -> Bool {
  is_way_to_park(@layout.road_in(vehicle), length_of(vehicle), route)
}

pub spec fn Position.has_way_to_park(self, vehicle: Vehicle) -> Bool {
  any route: Route { @is_way_to_park(vehicle, route) }
}

// Shuts out the waiting vehicles that have nowhere left to park, and returns them.
pub fn Position.shut_out_unfitting(edit self) -> List<Vehicle> {
  claim every vehicle: Vehicle {
    result.has(vehicle) == (old @is_waiting(vehicle) and not @has_way_to_park(vehicle))
  }

  claim every vehicle: Vehicle {
    @layout.places[vehicle]
      == if result.has(vehicle) { :shut_out } else { old @layout.places[vehicle] }
  }

  claim @detours == old @detours and @is_same_ferry(old self)

  unfitting = @unfitting()
  @layout.shut_out(unfitting)
  prove every vehicle: Vehicle { @has_way_to_park(vehicle) == old @has_way_to_park(vehicle) } by {
    same_ways_to_park((old @layout).road_in(vehicle), @layout.road_in(vehicle), length_of(vehicle))
  }

  unfitting
}

fn Position.unfitting(self) -> List<Vehicle> {
  claim every vehicle: Vehicle {
    result.has(vehicle) == (@is_waiting(vehicle) and not @has_way_to_park(vehicle))
  }

  all_vehicles.filter(vehicle => @is_waiting(vehicle) and not @can_park(vehicle))
}

pub fn Position.can_park(self, vehicle: Vehicle) -> Bool {
  claim result == @has_way_to_park(vehicle)

  not @ways_to_park(vehicle).is_empty()
}

// The vehicle would still have somewhere to park, with another one standing in this pose.
pub spec fn Position.has_way_past(self, vehicle: Vehicle, pose: Pose) -> Bool {
  opaque

  any route: Route {
    @is_way_to_park(vehicle, route) and keeps_clear_of(route, pose)
  }
}

pub spec fn Position.leaves_room(self, vehicle: Vehicle, pose: Pose) -> Bool {
  every other: Vehicle {
    if other != vehicle and @is_waiting(other) { @has_way_past(other, pose) }
  }
}

pub spec fn Position.is_open_to(self, player: Player, vehicle: Vehicle, route: Route) -> Bool {
  owner_of(vehicle) == player and @is_waiting(vehicle) and @is_way_to_park(vehicle, route)
}

// The player has a parking that would shut out no vehicle of either side.
pub spec fn Position.can_spare_all(self, player: Player) -> Bool {
  opaque

  any vehicle: Vehicle {
    any route: Route {
      @is_open_to(player, vehicle, route) and @leaves_room(vehicle, end_of(route))
    }
  }
}

// Whether every parking that's open to the player would shut something out.
pub fn Position.must_shut_out(self, player: Player) -> Bool {
  claim result == not @can_spare_all(player)

  not player.fleet().any(vehicle => @is_waiting(vehicle) and @can_leave_room(vehicle))
}

fn Position.can_leave_room(self, vehicle: Vehicle) -> Bool {
  proved require @is_waiting(vehicle)
  claim result == any route: Route {
    @is_way_to_park(vehicle, route) and @leaves_room(vehicle, end_of(route))
  }

  routes = @ways_to_park(vehicle)
  for at, route in routes {
    invariant every tried in routes[..at] { not @leaves_room(vehicle, end_of(tried)) }

    unfitting = @with_parked(vehicle, route).unfitting()
    if unfitting.is_empty() { return true }
    prove unfitting.has(unfitting[0])
    prove not @leaves_room(vehicle, end_of(route))
  }

  false
}

// The vehicle has driven aboard, and nothing has been shut out yet.
pub fn Position.with_parked(self, vehicle: Vehicle, route: Route) -> Position {
  proved require @is_waiting(vehicle) and @is_way_to_park(vehicle, route)
  claim is_moved(@layout, result.layout, vehicle, :parked(end_of(route)))
  claim result.detours == @detours and result.is_same_ferry(self)
  claim every other: Vehicle {
    if other != vehicle {
      result.has_way_to_park(other) == @has_way_past(other, end_of(route))
    }
  }

  var next = self
  next.layout.park(vehicle, route)
  prove every other: Vehicle {
    if other != vehicle {
      next.has_way_to_park(other) == @has_way_past(other, end_of(route))
    }
  } by {
    fewer_ways_to_park(
      @layout.road_in(other),
      next.layout.road_in(other),
      end_of(route),
      length_of(other),
    )
  }

  next
}

pub fn Position.allows(self, vehicle: Vehicle, maneuver: Maneuver) -> Bool {
  route = maneuver.route(@layout.pose_of(vehicle) else return false)
  is_legal_maneuver(@layout.road_out(vehicle), route)
    and (@detours_left(owner_of(vehicle)) > 0 or not @distances.is_detour(route))
}

pub fn Position.can_maneuver(self, player: Player) -> Bool {
  claim result == any vehicle: Vehicle {
    owner_of(vehicle) == player and any maneuver: Maneuver { @allows(vehicle, maneuver) }
  }

  maneuvers = all_maneuvers()
  player.fleet().any(vehicle => maneuvers.any(maneuver => @allows(vehicle, maneuver)))
}

// The vehicle's legal maneuvers, each spelled in one way.
pub fn Position.maneuvers_of(self, vehicle: Vehicle) -> List<Maneuver> {
  claim every maneuver in result { @allows(vehicle, maneuver) }
  claim every maneuver: Maneuver {
    if @allows(vehicle, maneuver) {
      any listed in result { listed.is_same_as(maneuver) }
    }
  }

  parked = @layout.pose_of(vehicle) else return []
  open = maneuvers_on(@layout.road_out(vehicle), parked)
  allowed = open.filter(maneuver => @allows(vehicle, maneuver))
  prove every maneuver: Maneuver {
    if @allows(vehicle, maneuver) { allowed.has(maneuver.respelled()) }
  } by {
    straight_run_is_short(@layout.road_out(vehicle), maneuver, parked)
    prove open.has(maneuver.respelled()) by {
      same_maneuver_same_route(maneuver, maneuver.respelled(), parked)
    }

    same_maneuver_same_route(maneuver, maneuver.respelled(), parked)
  }

  allowed
}
