// Why no player can earn more than by driving a vehicle ashore on every turn, longest first. The
// search leaves out lines on the strength of this.
import ../rules/fares { top_fare }
import ../rules/fleet { Player, Vehicle, length_of, owner_of, vehicle_count }
import ./chart { Chart }
import ./race_model { Race }

spec fn fare_in(rounds_gone: Int) -> Int { max(top_fare - rounds_gone, 1) }

// What the player's vehicles earn if one leaves in each round from now on.
pub spec fn haul(spots: [Size?; vehicle_count], player: Player, rounds_gone: Int) -> Int {
  first = if player == :red { 0 } else { 5 }
  var total = 0, rounds = rounds_gone
  if spots[first] is not none {
    total += 4 * fare_in(rounds)
    rounds += 1
  }

  if spots[first + 1] is not none {
    total += 3 * fare_in(rounds)
    rounds += 1
  }

  if spots[first + 2] is not none {
    total += 3 * fare_in(rounds)
    rounds += 1
  }

  if spots[first + 3] is not none {
    total += 2 * fare_in(rounds)
    rounds += 1
  }

  if spots[first + 4] is not none { total += 2 * fare_in(rounds) }
  total
}

proof fn later_is_no_better(spots: [Size?; vehicle_count], player: Player, now: Int, later: Int) {
  require now <= later
  claim 0 <= haul(spots, player, later) <= haul(spots, player, now)
}

proof fn longest_first_is_best(
  before: [Size?; vehicle_count],
  after: [Size?; vehicle_count],
  vehicle: Vehicle,
  rounds_gone: Int,
) {
  require before[vehicle] is not none and after[vehicle] is none
  require every other: Vehicle { other == vehicle or after[other] == before[other] }
  claim fare_in(rounds_gone) * length_of(vehicle) + haul(after, owner_of(vehicle), rounds_gone + 1)
    <= haul(before, owner_of(vehicle), rounds_gone)
}

proof fn only_the_fleet_matters(
  a: [Size?; vehicle_count],
  b: [Size?; vehicle_count],
  player: Player,
  rounds_gone: Int,
) {
  require every vehicle: Vehicle {
    if owner_of(vehicle) == player { (a[vehicle] is none) == (b[vehicle] is none) }
  }

  claim haul(a, player, rounds_gone) == haul(b, player, rounds_gone)
}

// The round of the player's next turn, counted from 0.
spec fn next_round(race: Race, player: Player) -> Int {
  (race.turns_gone + if race.turn == player { 0 } else { 1 }) / 2
}

spec fn best_hope(race: Race, player: Player) -> Int {
  race.lead(player) + haul(race.spots, player, next_round(race, player))
}

proof fn no_move_adds_hope(chart: Chart, race: Race, player: Player, vehicle: Vehicle, link: Size) {
  require race.turns_gone >= 0 and race.allows(chart, vehicle, link)
  claim best_hope(race.after(chart, vehicle, link), player) <= best_hope(race, player)

  next = race.after(chart, vehicle, link)
  if owner_of(vehicle) == player and next.spots[vehicle] is none {
    longest_first_is_best(race.spots, next.spots, vehicle, next_round(race, player))
  } else {
    only_the_fleet_matters(race.spots, next.spots, player, next_round(next, player))
  }
}

proof fn hope_is_the_limit(chart: Chart, race: Race, player: Player, lead: Int, moves: Size) {
  require race.turns_gone >= 0 and lead <= -best_hope(race, player)
  claim race.can_force(chart, player.rival(), lead, moves)
  decreases moves

  ready = race.ready(chart)
  later_is_no_better(race.spots, player, next_round(race, player), next_round(ready, player))
  if moves > 0 {
    prove every vehicle: Vehicle {
      every link: Size {
        if ready.allows(chart, vehicle, link) {
          ready.after(chart, vehicle, link).can_force(chart, player.rival(), lead, moves - 1)
        }
      }
    } by {
      no_move_adds_hope(chart, ready, player, vehicle, link)
      hope_is_the_limit(chart, ready.after(chart, vehicle, link), player, lead, moves - 1)
    }
  }
}

// However the race goes, the rival can hold the player to their lead and their haul.
pub proof fn haul_is_the_limit(chart: Chart, race: Race, player: Player, lead: Int, depth: Int) {
  require race.turns_gone >= 0
  require lead <= -(race.lead(player) + haul(race.spots, player, race.turns_gone / 2))
  claim race.is_sure_of(chart, player.rival(), lead, depth)

  prove every least: Int {
    every moves: Size {
      if least <= lead { race.can_force(chart, player.rival(), least, moves) }
    }
  } by {
    hope_is_the_limit(chart, race, player, least, moves)
  }
}
