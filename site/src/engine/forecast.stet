// Works out who will block whom, by supposing that each vehicle takes its quickest way ashore.
import ../rules/escape { Escape }
import ../rules/fleet { Vehicle, all_vehicles }
import ../rules/layout { Layout }
import ../rules/road { Route }
import ./chart { Chart }
import ./mask { Mask }

data Way { legs: List<Route> = [], needs: Mask = Mask {} }

// The escape of each vehicle that's on the deck.
pub fn forecast(chart: Chart, layout: Layout) -> List<Escape> {
  all_vehicles.filter_map(vehicle => quickest_escape(chart, layout, vehicle))
}

// Of the ways that take the fewest maneuvers, this is the one with the fewest vehicles in it. So if
// it has a blocker, they all do.
pub fn quickest_escape(chart: Chart, layout: Layout, vehicle: Vehicle) -> Escape? {
  claim if result is some(escape) { escape.layout == layout and escape.vehicle == vehicle }

  parked = try layout.pose_of(vehicle)
  others = layout.road_out(vehicle).others.map(pose => chart.spots[chart.number_of(pose)].mask)
  best = try quickest_ways(chart, chart.number_of(parked))
    .min_by(way => (others.count(other => other.meets(way.needs)), way.needs.size()))

  Escape(layout, vehicle, best.legs)
}

fn quickest_ways(chart: Chart, from: Size) -> List<Way> {
  spot = chart.spots[from]
  var ways = List<Way>()
  for link in spot.links {
    if link.is_detour or chart.maneuvers_after(link) >= spot.maneuvers_to_go { continue }
    leg = link.maneuver.route(spot.pose)
    onward: List<Way> = if link.to is some(to) { quickest_ways(chart, to) } else { [Way {}] }
    for rest in onward {
      ways.push(Way { legs: [leg] + rest.legs, needs: link.needs.joined(rest.needs) })
    }
  }

  ways
}
