// A vehicle's way ashore, and who is standing in it. The forecast and the review can only name a
// blocker through this.
import ./fleet { Vehicle, all_vehicles }
import ./geometry { Square }
import ./layout { Layout }
import ./road { Route, passes_over, squares_of }

// Each leg is one maneuver, and `squares` is what the page shades as the route.
pub type Escape {
  pub readonly layout: Layout,
  pub readonly vehicle: Vehicle,
  pub readonly legs: List<Route>,
  pub readonly squares: List<Square>,
  pub readonly blockers: List<Vehicle>,
}
  claim every square: Square {
    @squares.has(square) == any leg in @legs { passes_over(leg, square) }
  }
  // The blockers are just the other vehicles that stand on the route.
  claim every other: Vehicle {
    @blockers.has(other)
      == (other != @vehicle and any square in @squares { @layout.places[other].covers(square) })
  }

pub fn Escape.new(layout: Layout, vehicle: Vehicle, legs: List<Route>) -> Escape {
  claim result.layout == layout and result.vehicle == vehicle and result.legs == legs

  squares = squares_along(legs)
  blockers = all_vehicles.filter(other => {
    other != vehicle and squares.any(square => layout.places[other].covers(square))
  })

  Escape { layout, vehicle, legs, squares, blockers }
}

fn squares_along(legs: [Route]) -> List<Square> {
  claim every square: Square {
    result.has(square) == any leg in legs { passes_over(leg, square) }
  }

  var squares = List<Square>()
  for leg in legs { squares.extend(squares_of(leg)) }

  squares
}

// The squares of the route that this vehicle stands on.
pub fn Escape.squares_under(self, blocker: Vehicle) -> Set<Square> {
  Set.of(@squares.filter(square => @layout.places[blocker].covers(square)))
}
