// The race as a chart, with a row for each vehicle and a column for each round.
import ../rules/fleet { Vehicle, all_vehicles, name_of, owner_of }
import ../rules/game { Game }
import ../session
import ../token { Token }
import ./inquiry
import ./turns { Turn }
import ./wait_words { rounds_name }
import ./waits { Wait, WaitId }

pub view Timeline() {
  live rounds = inquiry.turns.last()?.round() else 1

  <div class="timeline" role="group" aria-label="Delays in each round" style.--rounds={@rounds}>
    <div class="lane rounds" aria-hidden="true">
      <span>"Round"</span>
      for round in 1..=@rounds {
        <span>
          if @rounds <= 16 or round % 2 == 1 { "{round}" }
        </span>
      }
    </div>
    for vehicle in all_vehicles { <Lane vehicle={vehicle}/> }
  </div>
  <p class="legend muted" aria-hidden="true">
    <span><i class="cell delayed">"2"</i>"held up by 2"</span>
    <span><i class="cell idle"></i>"way clear"</span>
    <span><i class="cell moved">"›"</i>"moved"</span>
    <span><i class="cell moved">"✓"</i>"ashore"</span>
  </p>
}

view Lane(vehicle: Vehicle) {
  <div class="lane {owner_of(vehicle).name}" data-lane={name_of(vehicle)}>
    <span><Token vehicle={vehicle}/></span>
    <span class="earned">{outcome(session.history.latest(), vehicle)}</span>
    if session.history.latest().position.layout.places[vehicle] == :shut_out {
      <span class="left-behind muted">"shut out, and left on the quay"</span>
    }
    for turn in inquiry.turns key turn.number {
      is_aboard = session.history.moments[turn.moment].position.layout.pose_of(vehicle) is not none
      if turn.player == owner_of(vehicle) and is_aboard { <Cell vehicle={vehicle} turn={turn}/> }
    }
  </div>
}

view Cell(vehicle: Vehicle, turn: Turn) {
  live found = inquiry.waits.first_where(it => it.id().covers(vehicle, turn.round()))

  if @found is some(wait) {
    if wait.first_round() == turn.round() { <Bar wait={wait}/> }
  } else if turn.moved == vehicle {
    has_left = session.history.moments[turn.moment + 1].position.layout.places[vehicle] == :ashore
    <span class="cell moved">
      if has_left { "✓" } else { "›" }
    </span>
  } else {
    <span class="cell idle"></span>
  }
}

view Bar(wait: Wait) {
  <button
    class="plain cell delayed"
    style.grid-column="span {wait.delays.size}"
    aria-label="{name_of(wait.vehicle())}, held up in {rounds_name(wait)}"
    aria-pressed={inquiry.picked_bar?.id() == wait.id()}
    id={element_id(wait.id())}
    tabindex={if inquiry.tab_stop == wait.id() { 0 } else { -1 }}
    on.keydown.left.prevent={step_from(wait, -1)}
    on.keydown.right.prevent={step_from(wait, 1)}
    on.click={inquiry.show_wait(wait)}
  >
    "{wait.first().escape.blockers.size}"
  </button>
}

fn element_id(bar: WaitId) -> HtmlName { "wait-{bar.vehicle}-{bar.first_round}" }

// The Tab key stops at one wait, and the arrow keys go through the rest, row by row.
fn step_from(wait: Wait, offset: Int) {
  index = inquiry.waits.find_where(it => it.id() == wait.id()) else return
  next = inquiry.waits[(index + offset).floor_mod(inquiry.waits.size)]
  inquiry.show_wait(next)
  Window.focus(element_id(next.id()))
}

fn outcome(end: Game, vehicle: Vehicle) -> Text {
  match end.position.layout.places[vehicle] {
    :ashore | :shut_out => "+{end.earnings[vehicle]}"
    else => "stuck"
  }
}
