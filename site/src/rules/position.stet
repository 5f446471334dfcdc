// All that decides which moves there are, whoever's turn it is.
import ./boarding { fits_on_empty_deck, is_way_to_park, same_ways_to_park, ways_to_park }
import ./deck { Deck }
import ./distances { Distances }
import ./fleet { Player, Vehicle, all_vehicles, length_of, owner_of }
import ./layout { Layout }
import ./maneuver {
  Maneuver, all_maneuvers, is_legal_maneuver, maneuvers_on, same_maneuver_same_route,
  straight_run_is_short,
}
import ./road { Route }

// Without a limit on detours, whoever led could plug the ramp and shuffle about for ever.
pub const detours_each = 2

// `detours` has the number that each player has left.
pub data Position { layout: Layout, distances: Distances, detours: [Int; 2] }

pub fn Position.new(ferry: Deck) -> Position {
  claim result.layout.deck == ferry and result.detours == [detours_each; 2]
  claim every vehicle: Vehicle {
    result.is_waiting(vehicle) and result.has_way_to_park(vehicle)
  }

  prove every vehicle: Vehicle {
    any route: Route {
      is_way_to_park(Layout(ferry).road_in(vehicle), length_of(vehicle), route)
    }
  } by {
    fits_on_empty_deck(Layout(ferry).road_in(vehicle), length_of(vehicle))
  }

  Position { layout: Layout(ferry), distances: Distances(ferry), detours: [detours_each; 2] }
}

pub spec fn Position.is_same_ferry(self, other: Position) -> Bool {
  @layout.deck == other.layout.deck and identical(@distances, other.distances)
}

pub fn Position.detours_left(self, player: Player) -> Int { @detours[Int(player)] }

pub fn Position.is_waiting(self, vehicle: Vehicle) -> Bool { @layout.places[vehicle] == :waiting }

pub fn Position.has_queue(self, player: Player) -> Bool {
  claim result == any vehicle: Vehicle { owner_of(vehicle) == player and @is_waiting(vehicle) }

  player.fleet().any(vehicle => @is_waiting(vehicle))
}

pub fn Position.ways_to_park(self, vehicle: Vehicle) -> List<Route> {
  ways_to_park(@layout.road_in(vehicle), length_of(vehicle))
}

pub spec fn Position.is_way_to_park(self, vehicle: Vehicle, route: Route) -> Bool {
  is_way_to_park(@layout.road_in(vehicle), length_of(vehicle), route)
}

pub spec fn Position.has_way_to_park(self, vehicle: Vehicle) -> Bool {
  any route: Route { @is_way_to_park(vehicle, route) }
}

// Shuts out the waiting vehicles that have nowhere left to park, and returns them.
pub fn Position.shut_out_unfitting(edit self) -> List<Vehicle> {
  claim every vehicle: Vehicle {
    result.has(vehicle) == (old @is_waiting(vehicle) and not @has_way_to_park(vehicle))
  }

  claim every vehicle: Vehicle {
    @layout.places[vehicle]
      == if result.has(vehicle) { :shut_out } else { old @layout.places[vehicle] }
  }

  claim @detours == old @detours and @is_same_ferry(old self)

  unfitting = @unfitting()
  @layout.shut_out(unfitting)
  prove every vehicle: Vehicle { @has_way_to_park(vehicle) == old @has_way_to_park(vehicle) } by {
    same_ways_to_park((old @layout).road_in(vehicle), @layout.road_in(vehicle), length_of(vehicle))
  }

  unfitting
}

fn Position.unfitting(self) -> List<Vehicle> {
  claim every vehicle: Vehicle {
    result.has(vehicle) == (@is_waiting(vehicle) and not @has_way_to_park(vehicle))
  }

  all_vehicles.filter(vehicle => @is_waiting(vehicle) and not @can_park(vehicle))
}

pub fn Position.can_park(self, vehicle: Vehicle) -> Bool {
  claim result == @has_way_to_park(vehicle)

  not @ways_to_park(vehicle).is_empty()
}

pub fn Position.allows(self, vehicle: Vehicle, maneuver: Maneuver) -> Bool {
  route = maneuver.route(@layout.pose_of(vehicle) else return false)
  is_legal_maneuver(@layout.road_out(vehicle), route)
    and (@detours_left(owner_of(vehicle)) > 0 or not @distances.is_detour(route))
}

pub fn Position.can_maneuver(self, player: Player) -> Bool {
  claim result == any vehicle: Vehicle {
    owner_of(vehicle) == player and any maneuver: Maneuver { @allows(vehicle, maneuver) }
  }

  maneuvers = all_maneuvers()
  player.fleet().any(vehicle => maneuvers.any(maneuver => @allows(vehicle, maneuver)))
}

// The vehicle's legal maneuvers, each spelled in one way.
pub fn Position.maneuvers_of(self, vehicle: Vehicle) -> List<Maneuver> {
  claim every maneuver in result { @allows(vehicle, maneuver) }
  claim every maneuver: Maneuver {
    if @allows(vehicle, maneuver) {
      any listed in result { listed.is_same_as(maneuver) }
    }
  }

  parked = @layout.pose_of(vehicle) else return []
  open = maneuvers_on(@layout.road_out(vehicle), parked)
  allowed = open.filter(maneuver => @allows(vehicle, maneuver))
  prove every maneuver: Maneuver {
    if @allows(vehicle, maneuver) { allowed.has(maneuver.respelled()) }
  } by {
    straight_run_is_short(@layout.road_out(vehicle), maneuver, parked)
    prove open.has(maneuver.respelled()) by {
      same_maneuver_same_route(maneuver, maneuver.respelled(), parked)
    }

    same_maneuver_same_route(maneuver, maneuver.respelled(), parked)
  }

  allowed
}
