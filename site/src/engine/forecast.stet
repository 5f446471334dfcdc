// Works out who will block whom, by supposing that each vehicle takes its quickest way ashore.
import ../rules/escape { Escape, is_open_maneuver, is_way_ashore, starts_a_way_ashore }
import ../rules/fleet { Vehicle, all_vehicles }
import ../rules/layout { Layout }
import ../rules/road { Route }
import ./chart { Chart }
import ./mask { Mask }

data Way { legs: List<Route> = [], needs: Mask = Mask {} }

// The escape of each vehicle that's on the deck.
pub fn forecast(chart: Chart, layout: Layout) -> List<Escape> {
  all_vehicles.filter_map(vehicle => quickest_escape(chart, layout, vehicle))
}

// Of the ways that take the fewest maneuvers, this is the one with the fewest vehicles in it. So if
// it has a blocker, they all do.
pub fn quickest_escape(chart: Chart, layout: Layout, vehicle: Vehicle) -> Escape? {
  claim if result is some(escape) { escape.layout == layout and escape.vehicle == vehicle }
  claim (result is none) == (layout.pose_of(vehicle) is none)

  if chart.deck != layout.deck { panic("the chart is of another ferry") }
  parked = try layout.pose_of(vehicle)
  others = layout.road_out(vehicle).others.map(pose => chart.spots[chart.number_of(pose)].mask)
  best = quickest_ways(chart, chart.number_of(parked))
      .min_by(way => (others.count(other => other.meets(way.needs)), way.needs.size()))
    else panic("there's no way out")

  Escape(layout, vehicle, best.legs)
}

fn quickest_ways(chart: Chart, from: Size) -> List<Way> {
  claim every way in result { is_way_ashore(chart.deck, chart.spots[from].pose, way.legs) }

  spot = chart.spots[from]
  var ways = List<Way>()
  for link in spot.links {
    // Each way so far is one maneuver, and then a way ashore from where that stops.
    invariant every way in ways { is_way_ashore(chart.deck, spot.pose, way.legs) }

    if link.is_detour or chart.maneuvers_after(link) >= spot.maneuvers_to_go { continue }
    leg = link.maneuver.route(spot.pose)
    onward: List<Way> = if link.to is some(to) { quickest_ways(chart, to) } else { [Way {}] }
    for rest in onward {
      proof starts_a_way_ashore(
        chart.deck,
        spot.pose,
        leg,
        chart.spots[link.to else from].pose,
        rest.legs,
      )
      ways.push(Way { legs: [leg] + rest.legs, needs: link.needs.joined(rest.needs) })
    }
  }

  ways
}
