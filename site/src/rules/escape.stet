// A vehicle's way ashore, and who is standing in it. The forecast and the review can only name a
// blocker through this.
import ./deck { Deck }
import ./fleet { Vehicle, all_vehicles }
import ./geometry { Pose, Square }
import ./layout { Layout }
import ./maneuver { goes_ashore, is_legal_maneuver, turns_at_most_once }
import ./road { Road, Route, end_of, passes_over, squares_of }

// Each leg is one maneuver, and `squares` is what the page shades as the route.
pub type Escape {
  pub readonly layout: Layout,
  pub readonly vehicle: Vehicle,
  pub readonly legs: List<Route>,
  pub readonly squares: List<Square>,
  pub readonly blockers: List<Vehicle>,
}
  // The route leads from where the vehicle stands to the shore.
  claim @layout.places[@vehicle] is :parked(pose) and is_way_ashore(@layout.deck, pose, @legs)
  claim every square: Square {
    @squares.has(square) == any leg in @legs { passes_over(leg, square) }
  }
  // The blockers are just the other vehicles that stand on the route.
  claim every other: Vehicle {
    @blockers.has(other)
      == (other != @vehicle and any square in @squares { @layout.places[other].covers(square) })
  }

// A vehicle that had the deck to itself could drive these maneuvers one after another, with either
// end leading, and the last of them would take it ashore.
pub spec fn is_way_ashore(ferry: Deck, from: Pose, legs: [Route]) -> Bool {
  not legs.is_empty() and every i, leg in legs {
    is_open_maneuver(ferry, if i == 0 { from } else { end_of(legs[i - 1]) }, leg)
      and goes_ashore(leg) == (i == legs.size - 1)
  }
}

pub spec fn is_open_maneuver(ferry: Deck, from: Pose, leg: Route) -> Bool {
  leg.size >= 2
    and leg[0].stands_as(from)
    and turns_at_most_once(leg)
    and is_legal_maneuver(Road { deck: ferry, ramp: ferry.exit_ramp() }, leg)
}

pub proof fn starts_a_way_ashore(ferry: Deck, from: Pose, leg: Route, stop: Pose, rest: [Route]) {
  require is_open_maneuver(ferry, from, leg)
  require if goes_ashore(leg) {
    rest.is_empty()
  } else {
    stop.stands_as(end_of(leg)) and is_way_ashore(ferry, stop, rest)
  }

  claim is_way_ashore(ferry, from, [leg] + rest)
}

pub fn Escape.new(layout: Layout, vehicle: Vehicle, legs: List<Route>) -> Escape {
  proved require layout.places[vehicle] is :parked(pose) and is_way_ashore(layout.deck, pose, legs)
  claim result.layout == layout and result.vehicle == vehicle and result.legs == legs

  squares = squares_along(legs)
  blockers = all_vehicles.filter(other => {
    other != vehicle and squares.any(square => layout.places[other].covers(square))
  })

  Escape { layout, vehicle, legs, squares, blockers }
}

fn squares_along(legs: [Route]) -> List<Square> {
  claim every square: Square {
    result.has(square) == any leg in legs { passes_over(leg, square) }
  }

  var squares = List<Square>()
  for leg in legs { squares.extend(squares_of(leg)) }

  squares
}

// The squares of the route that this vehicle stands on.
pub fn Escape.squares_under(self, blocker: Vehicle) -> Set<Square> {
  Set.of(@squares.filter(square => @layout.places[blocker].covers(square)))
}
