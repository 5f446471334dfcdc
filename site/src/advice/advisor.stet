// What the page expects to happen.
import ../engine/forecast { forecast }
import ../engine/loader { estimate, shortlist }
import ../engine/search { Outlook, search }
import ../play/controls
import ../rules/escape { Escape }
import ../rules/fleet { Vehicle }
import ../rules/game { Game }
import ../session
import ../session/person
import ../session/playback

// This is few enough positions to search between two moves without a stutter.
const search_effort = 3000

// The vehicle whose row in the forecast is being pointed at.
var inspected: Vehicle? = none

// While loading, the forecast takes in the parking that's being pointed at.
live is_loading = playback.game.phase == :loading
live subject: Game = if @is_loading { controls.preview else playback.game } else { playback.game }

pub live escapes: List<Escape> = forecast(session.chart.value, @subject.position.layout)
pub live estimated_red_lead: Int = estimate(session.chart.value, @subject)

pub live outlook: Outlook? = search(session.chart.value, playback.game, search_effort)

// The vehicle that would be parked by a click.
pub live newcomer: Vehicle? = if @is_loading { controls.aim?.drive.vehicle } else { none }

live pointed_at: Vehicle? = playback.game.position.layout.vehicle_on(try controls.cursor)

// The escape that's drawn on the deck.
pub live shown: Escape? = if playback.drive is none {
  escape_of(try (@inspected else @newcomer else @pointed_at))
} else {
  none
}

// A finger never leaves a row, and nor does a pointer if the row goes from under it.
task stop_inspecting {
  restart on controls.tab_stop, playback.moment

  @inspected = none
}

// Points at a good move, and leaves the player to make it.
pub fn hint() {
  if not person.may_move { return }
  controls.propose(
    @outlook?.best else shortlist(session.chart.value, playback.game, 10, false)[0].move()
  )
}

pub fn inspect(vehicle: Vehicle?) { @inspected = vehicle }

pub fn escape_of(vehicle: Vehicle) -> Escape? {
  @escapes.first_where(escape => escape.vehicle == vehicle)
}

pub fn blocked_by(vehicle: Vehicle) -> List<Vehicle> {
  @escapes.filter(escape => escape.blockers.has(vehicle)).map(escape => escape.vehicle)
}
