// The race as a chart, with a row for each vehicle and a column for each round.
import ../rules/fleet { Vehicle, all_vehicles, name_of, owner_of }
import ../rules/game { Game }
import ../session
import ../token { Token }
import ./delays { Delay }
import ./inquiry
import ./turns { Turn }

pub view Timeline() {
  live rounds = inquiry.turns.last()?.round() else 1

  <div class="timeline" role="group" aria-label="Delays in each round" style.--rounds={@rounds}>
    <div class="lane rounds" aria-hidden="true">
      <span>"Round"</span>
      for round in 1..=@rounds {
        <span>
          if @rounds <= 16 or round % 2 == 1 { "{round}" }
        </span>
      }
    </div>
    for vehicle in all_vehicles { <Lane vehicle={vehicle}/> }
  </div>
  <p class="legend muted" aria-hidden="true">
    <span><i class="cell delayed">"2"</i>"held up by 2"</span>
    <span><i class="cell idle"></i>"way clear"</span>
    <span><i class="cell moved">"›"</i>"moved"</span>
    <span><i class="cell moved">"✓"</i>"ashore"</span>
  </p>
}

view Lane(vehicle: Vehicle) {
  <div class="lane {owner_of(vehicle).name}" data-lane={name_of(vehicle)}>
    <span><Token vehicle={vehicle}/></span>
    <span class="earned">{outcome(session.history.latest(), vehicle)}</span>
    if session.history.latest().position.layout.places[vehicle] == :shut_out {
      <span class="left-behind muted">"shut out, and left on the quay"</span>
    }
    for turn in inquiry.turns key turn.number {
      is_aboard = session.history.moments[turn.moment].position.layout.pose_of(vehicle) is not none
      if turn.player == owner_of(vehicle) and is_aboard { <Cell vehicle={vehicle} turn={turn}/> }
    }
  </div>
}

view Cell(vehicle: Vehicle, turn: Turn) {
  live found = inquiry.delays.first_where(it => it.escape.vehicle == vehicle and it.turn == turn)

  if @found is some(delay) {
    <DelayButton delay={delay}/>
  } else if turn.moved == vehicle {
    has_left = session.history.moments[turn.moment + 1].position.layout.places[vehicle] == :ashore
    <span class="cell moved">
      if has_left { "✓" } else { "›" }
    </span>
  } else {
    <span class="cell idle"></span>
  }
}

view DelayButton(delay: Delay) {
  <button
    class="plain cell delayed"
    aria-label="{name_of(delay.escape.vehicle)}, held up in round {delay.turn.round()}"
    aria-pressed={inquiry.delay?.id() == delay.id()}
    id="delay-{delay.escape.vehicle}-{delay.turn.number}"
    tabindex={if inquiry.tab_stop == delay.id() { 0 } else { -1 }}
    on.keydown.left.prevent={step_from(delay, -1)}
    on.keydown.right.prevent={step_from(delay, 1)}
    on.click={inquiry.show_delay(delay)}
  >
    "{delay.escape.blockers.size}"
  </button>
}

// The Tab key stops at one delay, and the arrow keys go through the rest, row by row.
fn step_from(delay: Delay, offset: Int) {
  in_rows = inquiry.delays.sorted_by(it => it.id())
  index = in_rows.find_where(it => it.id() == delay.id()) else return
  next = in_rows[(index + offset).floor_mod(in_rows.size)]
  inquiry.show_delay(next)
  Window.focus("delay-{next.escape.vehicle}-{next.turn.number}")
}

fn outcome(end: Game, vehicle: Vehicle) -> Text {
  match end.position.layout.places[vehicle] {
    :ashore | :shut_out => "+{end.earnings[vehicle]}"
    else => "stuck"
  }
}
