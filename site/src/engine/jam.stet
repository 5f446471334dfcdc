// The race in a form that's quick to play through. The rules check each move that comes of it.
import ../rules/fares { fare_after }
import ../rules/fleet { Player, Vehicle, all_vehicles, length_of, owner_of, vehicle_count }
import ../rules/game { Game }
import ../rules/geometry { Pose }
import ./chart { Chart, Link, Spot }
import ./mask { Mask }
import ./race_bounds { haul }
import ./race_model { Race }

pub data Jam {
  // Each vehicle's spot in the chart, if it's on the deck.
  spots: [Size?; vehicle_count] = [none; vehicle_count],
  taken: Mask = Mask {},
  detours: [Int; 2],
  turn: Player,
  race_turns: Size,
  red_lead: Int,
}

// A move, as a vehicle and the position of a link among those of its spot. `urge` is how good it
// looks at a glance.
pub data Step { vehicle: Vehicle, link: Size, urge: Int }

pub spec fn Jam.race(self) -> Race {
  Race {
    spots: @spots,
    taken: @taken,
    red_detours: @detours[0],
    blue_detours: @detours[1],
    turn: @turn,
    turns_gone: @race_turns,
    red_lead: @red_lead,
  }
}

// The steps are all of the race's moves, and no others.
pub spec fn are_all_steps(chart: Chart, race: Race, steps: [Step]) -> Bool {
  (every step in steps { race.allows(chart, step.vehicle, step.link) }) and every vehicle: Vehicle {
    every link: Size { is_listed(chart, race, steps, vehicle, link) }
  }
}

spec fn is_listed(chart: Chart, race: Race, steps: [Step], vehicle: Vehicle, link: Size) -> Bool {
  if race.allows(chart, vehicle, link) {
    any step in steps { step.vehicle == vehicle and step.link == link }
  }
}

pub fn Jam.new(chart: Chart, game: Game) -> Jam {
  claim result.turn == game.turn and result.race_turns == game.race_turns
  claim result.red_lead == game.score(:red) - game.score(:blue)
  claim -1000 <= result.red_lead <= 1000

  var jam = Jam {
    detours: game.position.detours,
    turn: game.turn,
    race_turns: game.race_turns,
    red_lead: game.score(:red) - game.score(:blue),
  }

  for vehicle in all_vehicles {
    if game.position.layout.pose_of(vehicle) is some(pose) { jam.place(chart, vehicle, pose) }
  }

  jam
}

pub fn Jam.place(edit self, chart: Chart, vehicle: Vehicle, pose: Pose) {
  number = chart.number_of(pose)
  @spots[vehicle] = number
  @taken.toggle(chart.spots[number].mask)
}

// The legal moves of the player whose turn it is.
pub fn Jam.steps(self, chart: Chart) -> List<Step> {
  claim are_all_steps(chart, @race(), result)

  var steps = List<Step>()
  has_detour = @detours[Int(@turn)] > 0
  for at, vehicle in @turn.fleet() {
    invariant every done in @turn.fleet()[..at] {
      every link: Size { is_listed(chart, @race(), steps, done, link) }
    }

    spot = chart.spots[@spots[vehicle] else continue]
    for index, link in spot.links {
      invariant every done in @turn.fleet()[..at] {
        every any_link: Size { is_listed(chart, @race(), steps, done, any_link) }
      }

      invariant every earlier in 0..index { is_listed(chart, @race(), steps, vehicle, earlier) }

      if link.needs.meets(@taken) or (link.is_detour and not has_detour) { continue }
      steps.push(Step { vehicle, link: index, urge: urge(chart, spot, link) })
    }
  }

  steps
}

// The best move earns the most for each maneuver that it still takes. One that saves no maneuver
// comes after all those that do.
fn urge(chart: Chart, spot: Spot, link: Link) -> Int {
  left = chart.maneuvers_after(link)
  if left < spot.maneuvers_to_go { return 100 + 120 * spot.pose.length / (left + 1) - left }
  (if link.is_detour { 0 } else { 50 }) + spot.maneuvers_to_go - left
}

pub fn Jam.make(edit self, chart: Chart, step: Step) {
  claim @race() == (old self).race().after(chart, step.vehicle, step.link)

  spot = chart.spots[@spots[step.vehicle] else panic("it isn't on the deck")]
  link = spot.links[step.link]
  @spots[step.vehicle] = link.to
  @taken.toggle(spot.mask)
  if link.to is some(to) {
    @taken.toggle(chart.spots[to].mask)
  } else {
    @red_lead += sign(owner_of(step.vehicle)) * fare_after(@race_turns) * length_of(step.vehicle)
  }

  if link.is_detour { @detours[Int(@turn)] -= 1 }
  @end_turn()
}

pub fn Jam.end_turn(edit self) {
  @turn = @turn.rival()
  @race_turns += 1
}

// Skips a player who can't move, and returns the moves of whoever then has the turn. There are none
// once the game is over.
pub fn Jam.next_steps(edit self, chart: Chart) -> List<Step> {
  claim @race() == (old self).race().ready(chart) and are_all_steps(chart, @race(), result)

  steps = @steps(chart)
  if not steps.is_empty() { return steps }
  @end_turn()
  @steps(chart)
}

// Red's lead at the end, if both players always make the move that looks best at a glance.
pub fn Jam.play_out(self, chart: Chart) -> Int {
  var jam = self
  while jam.next_steps(chart).max_by(step => step.urge) is some(step) { jam.make(chart, step) }
  jam.red_lead
}

// The player can't earn more than by driving a vehicle ashore on every turn, longest first.
pub fn Jam.most_to_earn(self, player: Player) -> Int {
  claim result == haul(@spots, player, @race_turns / 2)

  var total = 0, turns = @race_turns
  for vehicle in player.fleet() {
    if @spots[vehicle] is none { continue }
    total += fare_after(turns) * length_of(vehicle)
    turns += 2
  }

  total
}

// Multiplying Red's lead by this gives the player's own.
pub fn sign(player: Player) -> Int {
  if player == :red { 1 } else { -1 }
}
