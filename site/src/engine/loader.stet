// Loading has too many moves to search, so a deck is judged by a rough rehearsal of the race.
import ../rules/fleet { Player, Vehicle, all_vehicles, kind_of, length_of, owner_of }
import ../rules/game { Game, Move, shut_out_between }
import ../rules/geometry { Pose }
import ../rules/road { end_of }
import ./chart { Chart }
import ./jam { Jam, sign }

// About what a vehicle earns for each square if it's one of the last aboard.
const late_fare = 14

pub data Parking { vehicle: Vehicle, pose: Pose, lead: Int }

// Red's likely lead at the end of a game that's being loaded, or whose race is about to start.
pub fn estimate(chart: Chart, game: Game) -> Int { rehearsal(chart, game).play_out(chart) }

fn rehearsal(chart: Chart, game: Game) -> Jam {
  var jam = Jam(chart, game)
  if game.phase != :loading { return jam }

  // Blue parks last, and so starts the race, unless something is shut out.
  jam.turn = :blue
  for vehicle in all_vehicles {
    if game.position.is_waiting(vehicle) { jam.red_lead += late_lead(vehicle) }
  }

  jam
}

fn late_lead(vehicle: Vehicle) -> Int { sign(owner_of(vehicle)) * late_fare * length_of(vehicle) }

// The player's different parkings, best first. Their leads ignore any shut-outs.
fn parkings(chart: Chart, game: Game) -> List<Parking> {
  start = rehearsal(chart, game)
  var found = List<Parking>(), seen = Set<Pose>()
  for vehicle in next_of_each_kind(game) {
    for route in game.position.ways_to_park(vehicle) {
      pose = end_of(route)
      if seen.has(pose.aligned()) { continue }
      seen.add(pose.aligned())

      var jam = copy start
      jam.place(chart, vehicle, pose)
      jam.red_lead -= late_lead(vehicle)
      found.push(Parking { vehicle, pose, lead: jam.play_out(chart) * sign(game.turn) })
    }
  }

  // Between equals, a place further from the stern leaves more room for the queue.
  found.sorted_by(parking => (-parking.lead, -parking.pose.aligned().back().x))
}

fn next_of_each_kind(game: Game) -> List<Vehicle> {
  waiting = game.turn.fleet().filter(vehicle => game.position.is_waiting(vehicle))
  waiting.filter(vehicle => waiting.first_where(it => kind_of(it) == kind_of(vehicle)) == vehicle)
}

// A shortlist of parkings, best first, each judged by the deck that it really leaves. If none on
// the list leaves room for the whole queue, the list goes on until one does.
pub fn shortlist(chart: Chart, game: Game, size: Size, heeds_reply: Bool) -> List<Parking> {
  var judged = List<Parking>(), has_harmless = false
  for parking in parkings(chart, game) {
    if judged.size >= size and has_harmless { break }
    next = game.after(parking.move()) else panic("a parking that was found is illegal")
    has_harmless = has_harmless or shut_out_between(game, next).is_empty()
    judged.push(Parking { ..parking, lead: lead_in(chart, next, game.turn, heeds_reply) })
  }

  judged.sorted_by(parking => -parking.lead)
}

fn lead_in(chart: Chart, game: Game, player: Player, heeds_reply: Bool) -> Int {
  if heeds_reply and game.phase == :loading and game.turn != player {
    return -shortlist(chart, game, 1, false)[0].lead
  }

  estimate(chart, game) * sign(player)
}

pub fn Parking.move(self) -> Move { :park(@vehicle, @pose) }
