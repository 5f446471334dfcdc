// Every maneuver on a deck, worked out once from the rules. A search can then tell whether one is
// open by comparing two masks.
import ../rules/deck { Deck }
import ../rules/distances { Distances, all_places }
import ../rules/geometry { Pose }
import ../rules/maneuver { Maneuver, goes_ashore, maneuvers_on }
import ../rules/road { Road, end_of, squares_of }
import ./mask { Mask, mask_of }

// A way for a vehicle to stand. Its pose is aligned, since either end may lead.
pub data Spot { pose: Pose, mask: Mask, links: List<Link>, maneuvers_to_go: Int = 99 }

// A maneuver from a spot. `to` is the spot where it stops, or none if it goes ashore, and `needs`
// has the squares that have to be empty.
pub data Link { maneuver: Maneuver, to: Size?, needs: Mask, is_detour: Bool }

pub type Chart { pub readonly spots: List<Spot>, numbers: Map<Pose, Size> }

pub fn Chart.new(ferry: Deck) -> Chart {
  poses = all_places(ferry).filter(pose => pose == pose.aligned())
  var chart = Chart { spots: [], numbers: Map() }
  for number, pose in poses { chart.numbers[pose] = number }

  road = Road { deck: ferry, ramp: ferry.exit_ramp() }
  distances = Distances(ferry)

  spots = poses.map(pose => Spot {
    pose,
    mask: mask_of(pose.squares()),
    links: maneuvers_on(road, pose).map(maneuver => chart.link(pose, maneuver, distances)),
  })

  chart.spots = spots

  // Spots near the ramp go first, so that each one only depends on those that are done.
  for pose in poses.sorted_by(pose => distances.from(pose)) {
    number = chart.number_of(pose)
    onward = chart.spots[number].links.filter(link => not link.is_detour)
    fewest = onward.map(link => chart.maneuvers_after(link)).min() else panic("there's no way out")
    chart.spots[number].maneuvers_to_go = fewest + 1
  }

  chart
}

fn Chart.link(self, from: Pose, maneuver: Maneuver, distances: Distances) -> Link {
  route = maneuver.route(from)
  Link {
    maneuver,
    to: if goes_ashore(route) { none } else { @number_of(end_of(route)) },
    needs: mask_of(squares_of(route).filter(square => not from.covers(square))),
    is_detour: distances.is_detour(route),
  }
}

pub fn Chart.number_of(self, pose: Pose) -> Size { @numbers[pose.aligned()] }

// The fewest maneuvers that would be left after this one, on an empty deck.
pub fn Chart.maneuvers_after(self, link: Link) -> Int {
  @spots[link.to else return 0].maneuvers_to_go
}

// The same maneuver, for a vehicle that may be facing the other way than the chart supposes.
pub fn Link.maneuver_from(self, parked: Pose) -> Maneuver {
  Maneuver { ..@maneuver, in_reverse: @maneuver.in_reverse == (parked == parked.aligned()) }
}
