// Every maneuver on a deck, worked out once from the rules. A search can then tell whether one is
// open by comparing two masks.
import ../rules/deck { Deck }
import ../rules/distances { Distances, all_places }
import ../rules/geometry { Pose }
import ../rules/maneuver { Maneuver, goes_ashore, is_legal_maneuver, maneuvers_on }
import ../rules/road { Road, end_of, squares_of }
import ./mask { Mask, mask_of }

// A way for a vehicle to stand. Its pose is aligned, since either end may lead.
pub data Spot { pose: Pose, mask: Mask, links: List<Link>, maneuvers_to_go: Int = 99 }

// A maneuver from a spot. `to` is the spot where it stops, or none if it goes ashore, and `needs`
// has the squares that have to be empty.
pub data Link { maneuver: Maneuver, to: Size?, needs: Mask, is_detour: Bool }

pub type Chart { pub readonly deck: Deck, pub readonly spots: List<Spot>, numbers: Map<Pose, Size> }
  claim every pose, number in @numbers { @spots.get(number) is some(spot) and spot.pose == pose }
  // Each link is a legal maneuver on the empty deck, and leads to the spot where that stops.
  claim every spot in @spots {
    every link in spot.links { is_true_link(@deck, @numbers, spot.pose, link) }
  }

spec fn is_true_link(ferry: Deck, numbers: Map<Pose, Size>, from: Pose, link: Link) -> Bool {
  route = link.maneuver.route(from)
  is_legal_maneuver(Road { deck: ferry, ramp: ferry.exit_ramp() }, route) and match link.to {
    none => goes_ashore(route)
    some(to) => not goes_ashore(route) and numbers.get(end_of(route).aligned()) == to
  }
}

pub fn Chart.new(ferry: Deck) -> Chart {
  claim result.deck == ferry

  poses = all_places(ferry).filter(pose => pose == pose.aligned())
  var numbers = Map<Pose, Size>()
  for number, pose in poses { numbers[pose] = number }

  road = Road { deck: ferry, ramp: ferry.exit_ramp() }
  distances = Distances(ferry)

  spots = poses.map(pose => Spot {
    pose,
    mask: mask_of(pose.squares()),
    links: maneuvers_on(road, pose).map(maneuver => link_for(pose, maneuver, numbers, distances)),
  })

  var chart = Chart { deck: ferry, spots, numbers }

  // Spots near the ramp go first, so that each one only depends on those that are done.
  for pose in poses.sorted_by(pose => distances.from(pose)) {
    number = chart.number_of(pose)
    onward = chart.spots[number].links.filter(link => not link.is_detour)
    fewest = onward.map(link => chart.maneuvers_after(link)).min() else panic("there's no way out")
    chart.spots[number].maneuvers_to_go = fewest + 1
  }

  chart
}

fn link_for(
  from: Pose,
  maneuver: Maneuver,
  numbers: Map<Pose, Size>,
  distances: Distances,
) -> Link {
  route = maneuver.route(from)
  Link {
    maneuver,
    to: if goes_ashore(route) { none } else { numbers[end_of(route).aligned()] },
    needs: mask_of(squares_of(route).filter(square => not from.covers(square))),
    is_detour: distances.is_detour(route),
  }
}

pub fn Chart.number_of(self, pose: Pose) -> Size { @numbers[pose.aligned()] }

// The fewest maneuvers that would be left after this one, on an empty deck.
pub fn Chart.maneuvers_after(self, link: Link) -> Int {
  @spots[link.to else return 0].maneuvers_to_go
}

// The same maneuver, for a vehicle that may be facing the other way than the chart supposes.
pub fn Link.maneuver_from(self, parked: Pose) -> Maneuver {
  Maneuver { ..@maneuver, in_reverse: @maneuver.in_reverse == (parked == parked.aligned()) }
}
