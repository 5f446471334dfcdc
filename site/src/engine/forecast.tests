import ../rules/deck { Deck }
import ../rules/distances { Distances, all_places }
import ../rules/fleet { name_of }
import ../rules/geometry { Pose }
import ../rules/maneuver { all_maneuvers, goes_ashore, is_legal_maneuver }
import ../rules/road { Road, end_of, squares_of }
import ../rules/samples { full_load, played, random_game }

test "the forecast for a full deck" {
  escapes = forecast(Chart(:puffin), played(full_load()).position.layout)
  expect escapes.map(escape => escape.legs.size) == [1, 1, 1, 1, 1, 1, 1, 1, 1, 1]
  expect escapes[3].blockers == [] and escapes[8].blockers == []
  expect escapes[0].blockers.map(name_of) == ["Blue car 4"]
  expect escapes[4].blockers.map(name_of) == ["Red car 4", "Blue car 5"]

  expect escapes[5].blockers.map(name_of) == ["Red trailer 1", "Blue car 4"]
}

test "an escape leads from the vehicle to the shore, and can be driven unless it's blocked" {
  ferry = each(Deck.puffin, Deck.selkie, Deck.fulmar)
  chart = Chart(ferry)
  for game in random_game(ferry, each(0..2)) {
    layout = game.position.layout
    for escape in forecast(chart, layout) {
      var place = layout.pose_of(escape.vehicle) else panic("it isn't on the deck")
      for leg in escape.legs {
        expect leg[0].aligned() == place.aligned()
        expect is_legal_maneuver(Road { deck: ferry, ramp: ferry.exit_ramp() }, leg)
        place = end_of(leg)
      }

      expect goes_ashore(escape.legs[escape.legs.size - 1])
      expect escape.blockers.is_empty()
        == escape.legs.all(leg => layout.road_out(escape.vehicle).allows(leg))
    }
  }
}

test "a vehicle that could drive straight ashore is never said to be blocked" {
  chart = Chart(:puffin)
  for game in random_game(:puffin, each(0..3)) {
    for escape in forecast(chart, game.position.layout) {
      parked = game.position.layout.pose_of(escape.vehicle) else panic("it isn't on the deck")
      can_leave =
        game.position.maneuvers_of(escape.vehicle).any(it => goes_ashore(it.route(parked)))
      expect can_leave == (escape.legs.size == 1 and escape.blockers.is_empty())
    }
  }
}

// From each place on an empty deck, the maneuvers that aren't detours. This and the two functions
// after it go by the rules alone, with no chart and no masks.
fn onward_legs(ferry: Deck) -> Map<Pose, List<Route>> {
  road = Road { deck: ferry, ramp: ferry.exit_ramp() }
  distances = Distances(ferry)
  maneuvers = all_maneuvers()
  Map.of(all_places(ferry).filter(place => place == place.aligned()), place => {
    routes = maneuvers.map(maneuver => maneuver.route(place))
    (place, routes.filter(it => is_legal_maneuver(road, it) and not distances.is_detour(it)))
  })
}

fn ways_of_size(legs: Map<Pose, List<Route>>, from: Pose, size: Int) -> List<List<Route>> {
  var ways = List<List<Route>>()
  for leg in legs[from.aligned()] {
    if goes_ashore(leg) {
      if size == 1 { ways.push([leg]) }
    } else if size > 1 {
      for rest in ways_of_size(legs, end_of(leg), size - 1) { ways.push([leg] + rest) }
    }
  }

  ways
}

fn plain_quickest_ways(legs: Map<Pose, List<Route>>, from: Pose) -> List<List<Route>> {
  for size in 1..10 {
    ways = ways_of_size(legs, from, size)
    if not ways.is_empty() { return ways }
  }

  panic("there's no way out")
}

test "from every place on every ferry, the chart has just the quickest ways that the rules give" {
  ferry = each(Deck.puffin, Deck.selkie, Deck.fulmar)
  (chart, legs) = (Chart(ferry), onward_legs(ferry))
  expect chart.spots.size == legs.size
  for place, _ in legs {
    ways = quickest_ways(chart, chart.number_of(place))
    expect Set.of(ways.map(way => way.legs)) == Set.of(plain_quickest_ways(legs, place))
  }
}

test "an escape is the quickest way that has the fewest vehicles in it" {
  ferry = each(Deck.puffin, Deck.selkie, Deck.fulmar)
  (chart, legs) = (Chart(ferry), onward_legs(ferry))
  var choices_that_mattered = 0
  for game in List.filled_by(6, seed => random_game(ferry, seed)).flat_map(it => it) {
    layout = game.position.layout
    for escape in forecast(chart, layout) {
      ways = plain_quickest_ways(legs, layout.pose_of(escape.vehicle) else panic("not aboard"))
      counts = ways.map(way => {
        met = way.flat_map(squares_of).filter_map(square => layout.vehicle_on(square))
        Set.of(met.filter(other => other != escape.vehicle)).size
      })

      expect ways.has(escape.legs) and counts.min() == escape.blockers.size
      if counts.has(0) and counts.max() != 0 { choices_that_mattered += 1 }
    }
  }

  expect choices_that_mattered > 50
}
