// What the review is looking into.
import ../rules/fleet { Vehicle }
import ../rules/game { Drive }
import ../session
import ../session/playback
import ./delays { Delay, find_delays, parking_of }
import ./tally { Tally, most_awkward }
import ./turns { Turn, race_turns }
import ./waits { Wait, WaitId, waits_in }

type Subject = wait(WaitId) | parking(Vehicle)

var subject: Subject? = none

pub live turns: List<Turn> = if playback.is_reviewing { race_turns(session.history) } else { [] }

pub live delays: List<Delay> = if playback.is_reviewing {
  find_delays(session.chart.value, session.history)
} else {
  []
}

pub live waits: List<Wait> = waits_in(@delays)

pub live worst_parking: Tally? = most_awkward(session.history, @delays)

// A wait is only shown over the deck of its first round, so stepping away from that drops it.
pub live wait: Wait? = match @subject {
  some(:wait(id)) if playback.drive is none => {
    chosen = @delays.filter(it => id.covers(it.escape.vehicle, it.turn.round()))
    waits_in(chosen).first_where(it => it.first().turn.moment == playback.moment)
  }
  else => none
}

// The delay whose deck and route are shown.
pub live delay: Delay? = @wait?.first()

// The chart's bar that's picked. A link in a parking's story may show only some of its rounds.
pub live picked_bar: Wait? = match @wait {
  some(shown) => @waits.first_where(it => it.id().covers(shown.vehicle(), shown.first_round()))
  none => none
}

// The bar at which the Tab key stops.
pub live tab_stop = if @picked_bar is some(bar) { some(bar.id()) } else { @waits.first()?.id() }

pub live parking: Drive? = match @subject {
  some(:parking(vehicle)) if parking_of(session.history, vehicle) == playback.destination - 1 =>
    session.history.moments[playback.destination].last_drive
  else => none
}

task forget_between_games {
  restart on playback.is_reviewing, session.games.shown

  @subject = none
}

pub fn show_wait(chosen: Wait) {
  @subject = :wait(chosen.id())
  playback.step_to(chosen.first().turn.moment)
}

pub fn show_parking(vehicle: Vehicle) {
  index = parking_of(session.history, vehicle) else return
  @subject = :parking(vehicle)
  playback.replay(index)
}
