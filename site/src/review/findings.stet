// The story of one wait, or of one parking.
import ../rules/fleet { Vehicle, name_of }
import ../rules/game { Drive }
import ../rules/road { end_of }
import ../session
import ../session/playback
import ../session/switching
import ../token { Token }
import ../words { listed, place_name, short_name }
import ./delays { Delay, holdups_by, parking_of, round_of_arrival }
import ./inquiry
import ./wait_words { round_noun, round_numbers, rounds_name }
import ./waits { Wait, waits_in }

pub view Findings() {
  // On a phone this would be out of sight, below the chart.
  task come_into_view {
    restart on inquiry.wait?.id(), inquiry.parking?.vehicle

    if inquiry.wait is none and inquiry.parking is none { return }
    await next_draw()
    Window.scroll_into_view("findings")
  }

  <section id="findings" class="findings" aria-label="Findings" aria-live="polite" tabindex="-1">
    if inquiry.wait is some(wait) {
      <WaitStory wait={wait}/>
    } else if inquiry.parking is some(drive) {
      <ParkingStory drive={drive}/>
    } else if inquiry.delays.is_empty() {
      <p class="muted">"Nobody was held up in this race."</p>
    } else {
      <p class="muted">
        "Pick a delay to see who was in the way, or a parking to see whom it held up."
      </p>
    }
  </section>
}

view WaitStory(wait: Wait) {
  delay = wait.first()
  movers = wait.moved_blockers(session.history).map(short_name)

  <h3>"In {rounds_name(wait)}, {name_of(wait.vehicle())} was held up by"</h3>
  <ul>
    for blocker in delay.escape.blockers {
      <li>
        <Token vehicle={blocker}/>
        <span>
          if round_of_arrival(session.history, delay, blocker) is some(round) {
            " drove there in round {round}, after its "
          } else {
            " was still there from its "
          }
          <ParkingLink vehicle={blocker}/>
        </span>
      </li>
    }
  </ul>
  if not movers.is_empty() {
    <p>
      "The deck shows round {wait.first_round()}. {listed(movers)} then moved, but stayed in the way."
    </p>
  }
}

view ParkingLink(vehicle: Vehicle) {
  index = parking_of(session.history, vehicle) else return

  <button class="link" on.click={inquiry.show_parking(vehicle)}>
    "parking on move {index + 1}"
  </button>
}

view ParkingStory(drive: Drive) {
  live holdups = holdups_by(session.history, inquiry.delays, drive.vehicle)

  <h3>
    "On move {playback.destination}, {name_of(drive.vehicle)} parked at {place_name(end_of(drive.route))}"
  </h3>
  <button class="small retry" on.click={switching.try_another_place(playback.destination - 1)}>
    "Try another place"
  </button>
  if @holdups.before_moving.is_empty() {
    // It may still have stood on a way ashore that wasn't the one shown.
    <p class="muted">"No delay counts against this parking."</p>
  } else {
    <Victims delays={@holdups.before_moving}/>
  }
  if not @holdups.after_moving.is_empty() {
    <h4>"After it moved"</h4>
    <Victims delays={@holdups.after_moving}/>
  }
}

// A wait during which the blocker first moved has a part in each of the story's two lists.
view Victims(delays: List<Delay>) {
  live victims = Set.of(delays.map(delay => delay.escape.vehicle).sorted())

  <ul>
    for victim in @victims {
      <Waits victim={victim} delays={delays.filter(delay => delay.escape.vehicle == victim)}/>
    }
  </ul>
}

view Waits(victim: Vehicle, delays: List<Delay>) {
  <li>
    <Token vehicle={victim}/>
    <span>
      " waited for it in {round_noun(delays.size)} "
      for i, wait in waits_in(delays) key wait.first_round() {
        if i > 0 { ", " }
        <button
          class="link round"
          aria-label="{name_of(victim)} in {rounds_name(wait)}"
          on.click={inquiry.show_wait(wait)}
        >
          {round_numbers(wait)}
        </button>
      }
    </span>
  </li>
}
