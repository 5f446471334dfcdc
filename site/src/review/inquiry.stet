// What the review is looking into.
import ../rules/fleet { Vehicle }
import ../rules/game { Drive }
import ../session
import ./delays { Delay, find_delays, parking_of }
import ./tally { Tally, most_awkward }
import ./turns { Turn, race_turns }

type Subject = delay((Vehicle, Size)) | parking(Vehicle)

var subject: Subject? = none

pub live turns: List<Turn> = if session.is_reviewing { race_turns(session.history) } else { [] }

pub live delays: List<Delay> = if session.is_reviewing {
  find_delays(session.chart.value, session.history)
} else {
  []
}

pub live worst_parking: Tally? = most_awkward(session.history, @delays)

// A delay is only shown over the deck that it happened on, so stepping away from it drops it.
pub live delay: Delay? = match @subject {
  some(:delay(id)) if session.driving is none =>
    @delays.first_where(it => it.id() == id and it.turn.moment == session.moment)
  else => none
}

// The delay at which the Tab key stops.
pub live tab_stop = @delay?.id() else @delays.map(it => it.id()).min() else (0, 0)

pub live parking: Drive? = match @subject {
  some(:parking(vehicle)) if parking_of(session.history, vehicle) == session.destination - 1 =>
    session.history.moments[session.destination].last_drive
  else => none
}

task forget_between_games {
  restart on session.is_reviewing, session.games.shown

  @subject = none
}

pub fn show_delay(chosen: Delay) {
  @subject = :delay(chosen.id())
  session.show(chosen.turn.moment)
}

pub fn show_parking(vehicle: Vehicle) {
  index = parking_of(session.history, vehicle) else return
  @subject = :parking(vehicle)
  session.replay(index)
}
