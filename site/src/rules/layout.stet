// Where every vehicle is. Nothing outside this file can move one, and the functions here have to be
// given a legal path.
import ./boarding { is_way_to_park }
import ./deck { Deck, Ramp, is_aboard, stern_ramp }
import ./fleet { Vehicle, length_of, vehicle_count }
import ./geometry { Pose, Square }
import ./maneuver { goes_ashore, is_legal_maneuver }
import ./road { Road, Route, end_of, passes_over }

// A parked vehicle's pose has its nose in front.
pub type Place = waiting | shut_out | parked(Pose) | ashore

pub fn Place.covers(self, square: Square) -> Bool { self is :parked(pose) and pose.covers(square) }

pub type Layout { pub readonly deck: Deck, pub readonly places: [Place; vehicle_count] }
  // No square is ever shared.
  claim every a: Vehicle {
    every b: Vehicle { a == b or are_apart(@places[a], @places[b]) }
  }
  // Nothing is parked on a fixture, on a ramp or over the side.
  claim every vehicle: Vehicle { is_on_floor(@deck, @places[vehicle]) }
  // No vehicle grows or shrinks.
  claim every vehicle: Vehicle {
    if @places[vehicle] is :parked(pose) { pose.length == length_of(vehicle) }
  }

spec fn are_apart(a: Place, b: Place) -> Bool {
  every square: Square { not (a.covers(square) and b.covers(square)) }
}

spec fn is_on_floor(ferry: Deck, place: Place) -> Bool {
  every square: Square {
    if place.covers(square) { ferry.is_floor(square) }
  }
}

pub fn Layout.new(ferry: Deck) -> Layout {
  Layout { deck: ferry, places: [Place.waiting; vehicle_count] }
}

pub fn Layout.pose_of(self, vehicle: Vehicle) -> Pose? {
  if @places[vehicle] is :parked(pose) { pose } else { none }
}

pub fn Layout.vehicle_on(self, square: Square) -> Vehicle? {
  Vehicle.of(try @places.find_where(place => place.covers(square)))
}

pub fn Layout.road_in(self, driver: Vehicle) -> Road { @road(driver, stern_ramp) }

pub fn Layout.road_out(self, driver: Vehicle) -> Road { @road(driver, @deck.exit_ramp()) }

fn Layout.road(self, driver: Vehicle, ramp: Ramp) -> Road {
  claim result.deck == @deck and result.ramp == ramp

  // Every other vehicle on the deck is in the driver's way, and nothing else is.
  claim every other: Vehicle {
    if other != driver and @places[other] is :parked(pose) { result.others.has(pose) }
  }

  claim every pose in result.others {
    any other: Vehicle { other != driver and @places[other] == :parked(pose) }
  }

  var others = List<Pose>()
  for other, place in @places {
    if other != driver and place is :parked(pose) { others.push(pose) }
  }

  Road { deck: @deck, ramp, others }
}

// Whatever route is legal for a driver, it never touches another vehicle that's on the deck.
pub proof fn never_touches_another(layout: Layout, driver: Vehicle, ramp: Ramp, route: Route) {
  require layout.road(driver, ramp).allows(route)
  claim every other: Vehicle {
    every square: Square {
      if other != driver and passes_over(route, square) { not layout.places[other].covers(square) }
    }
  }
}

// Only this vehicle's place is different.
pub spec fn is_moved(before: Layout, after: Layout, vehicle: Vehicle, place: Place) -> Bool {
  after.deck == before.deck and every other: Vehicle {
    after.places[other] == if other == vehicle { place } else { before.places[other] }
  }
}

pub fn Layout.park(edit self, vehicle: Vehicle, route: Route) {
  proved require @places[vehicle] == :waiting
  proved require is_way_to_park(@road_in(vehicle), length_of(vehicle), route)
  claim is_moved(old self, self, vehicle, :parked(end_of(route)))

  prove every i in 0..route.size { route[i].length == length_of(vehicle) }
  @places[vehicle] = :parked(end_of(route))
}

pub fn Layout.shut_out(edit self, vehicles: [Vehicle]) {
  proved require every vehicle in vehicles { @places[vehicle] == :waiting }
  claim every vehicle: Vehicle {
    @places[vehicle] == if vehicles.has(vehicle) { :shut_out } else { old @places[vehicle] }
  }

  for vehicle in vehicles { @places[vehicle] = :shut_out }
}

// A legal maneuver that starts from where the vehicle is, with either end leading.
pub spec fn Layout.is_way_on(self, vehicle: Vehicle, route: Route, in_reverse: Bool) -> Bool {
  @places[vehicle] is :parked(pose)
    and route.size >= 2
    and route[0] == (if in_reverse { pose.flipped() } else { pose })
    and is_legal_maneuver(@road_out(vehicle), route)
}

pub fn place_after(route: Route, in_reverse: Bool) -> Place {
  if goes_ashore(route) { return :ashore }
  :parked(if in_reverse { end_of(route).flipped() } else { end_of(route) })
}

pub fn Layout.drive(edit self, vehicle: Vehicle, route: Route, in_reverse: Bool) {
  proved require @is_way_on(vehicle, route, in_reverse)
  claim is_moved(old self, self, vehicle, place_after(route, in_reverse))

  prove @places[vehicle].covers(route[0].back())
  prove every i in 0..route.size { route[i].length == length_of(vehicle) }
  proof stays_aboard(@road_out(vehicle), route)
  @places[vehicle] = place_after(route, in_reverse)
}

// A vehicle's back follows its front, so it can't be left hanging over the ramp.
pub proof fn stays_aboard(road: Road, route: Route) {
  require is_legal_maneuver(road, route) and is_aboard(route[0].back())
  claim is_aboard(end_of(route).back())

  prove every i in 0..route.size - 1 { is_aboard(route[i].front) }
  prove every i in 0..route.size { is_aboard(route[i].back()) }
}
