// The race over a chart, said as plainly as it can be, for the search's claims to go by. None of
// this is ever run.
import ../rules/fares { top_fare }
import ../rules/fleet { Player, Vehicle, length_of, owner_of, vehicle_count }
import ./chart { Chart, Link }
import ./mask { Mask }

pub spec data Race {
  spots: [Size?; vehicle_count],
  taken: Mask,
  red_detours: Int,
  blue_detours: Int,
  turn: Player,
  turns_gone: Int,
  red_lead: Int,
}

pub spec fn Race.lead(self, player: Player) -> Int {
  if player == :red { @red_lead } else { -@red_lead }
}

pub spec fn fare_at(turns_gone: Int) -> Int { max(top_fare - turns_gone / 2, 1) }

spec fn Race.link(self, chart: Chart, vehicle: Vehicle, index: Size) -> Link? {
  number = @spots[vehicle] else return none
  spot = chart.spots.get(number) else return none
  spot.links.get(index)
}

spec fn mask_at(chart: Chart, spot: Size?) -> Mask {
  if spot is some(number) and chart.spots.get(number) is some(found) { found.mask } else { Mask {} }
}

// The player whose turn it is may drive this vehicle along this link.
pub spec fn Race.allows(self, chart: Chart, vehicle: Vehicle, index: Size) -> Bool {
  owner_of(vehicle) == @turn
    and @link(chart, vehicle, index) is some(link)
    and not link.needs.meets(@taken)
    and (not link.is_detour or (if @turn == :red { @red_detours } else { @blue_detours }) > 0)
}

pub spec fn Race.can_move(self, chart: Chart) -> Bool {
  any vehicle: Vehicle {
    any index: Size { @allows(chart, vehicle, index) }
  }
}

pub spec fn Race.passed(self) -> Race {
  Race { ..self, turn: @turn.rival(), turns_gone: @turns_gone + 1 }
}

// A player who can't move misses their turn. If the next can't either, the race is over.
pub spec fn Race.ready(self, chart: Chart) -> Race {
  if @can_move(chart) { self } else { @passed() }
}

pub spec fn Race.after(self, chart: Chart, vehicle: Vehicle, index: Size) -> Race {
  link = @link(chart, vehicle, index) else return @passed()
  (left, entered) = (mask_at(chart, @spots[vehicle]), mask_at(chart, link.to))
  pay = if link.to is none { fare_at(@turns_gone) * length_of(vehicle) } else { 0 }
  spent = if link.is_detour { 1 } else { 0 }

  var spots = @spots
  spots[vehicle] = link.to
  Race {
    spots,
    taken: Mask {
      low: (@taken.low ^ left.low) ^ entered.low,
      high: (@taken.high ^ left.high) ^ entered.high,
    },
    red_detours: @red_detours - if @turn == :red { spent } else { 0 },
    blue_detours: @blue_detours - if @turn == :blue { spent } else { 0 },
    turn: @turn.rival(),
    turns_gone: @turns_gone + 1,
    red_lead: @red_lead + if owner_of(vehicle) == :red { pay } else { -pay },
  }
}

// Whatever the rival does, the player can lead by at least this much once the race is over, or has
// gone on for this many more moves.
pub spec fn Race.can_force(self, chart: Chart, player: Player, lead: Int, moves: Size) -> Bool {
  decreases moves

  race = @ready(chart)
  if moves == 0 or not race.can_move(chart) { return @lead(player) >= lead }
  if race.turn == player {
    any vehicle: Vehicle {
      any index: Size {
        race.allows(chart, vehicle, index)
          and race.after(chart, vehicle, index).can_force(chart, player, lead, moves - 1)
      }
    }
  } else {
    every vehicle: Vehicle {
      every index: Size {
        if race.allows(chart, vehicle, index) {
          race.after(chart, vehicle, index).can_force(chart, player, lead, moves - 1)
        }
      }
    }
  }
}

// The player can force this lead, or any smaller one, however far past `depth` moves the race goes.
pub spec fn Race.is_sure_of(self, chart: Chart, player: Player, lead: Int, depth: Int) -> Bool {
  every least: Int {
    every moves: Size {
      if least <= lead and moves >= depth { @can_force(chart, player, least, moves) }
    }
  }
}

// The players can't both get the better of each other. So if each can force the same result, that's
// the only one.
pub proof fn leads_agree(
  chart: Chart,
  race: Race,
  player: Player,
  own: Int,
  rivals: Int,
  moves: Size,
) {
  require own + rivals > 0
  claim not (race.can_force(chart, player, own, moves)
    and race.can_force(chart, player.rival(), rivals, moves))
  decreases moves

  if moves > 0 {
    prove every vehicle: Vehicle {
      every index: Size {
        next = race.ready(chart).after(chart, vehicle, index)
        not (next.can_force(chart, player, own, moves - 1)
          and next.can_force(chart, player.rival(), rivals, moves - 1))
      }
    } by {
      leads_agree(
        chart,
        race.ready(chart).after(chart, vehicle, index),
        player,
        own,
        rivals,
        moves - 1,
      )
    }
  }
}
