// Says whose turn it is, what they can do, and what the move that they're pointing at would do.
import icons { Icon }
import ../advice/advisor
import ../news { describe_shut_out }
import ../rules/escape { Escape }
import ../rules/fleet { Vehicle, length_of, name_of }
import ../session
import ../session/computer
import ../session/playback
import ../tries/as_before { AsBefore }
import ../words { place_name }
import ./controls
import ./move_button { MoveButton }

pub view Prompt() {
  <section class="prompt {playback.game.turn.name}">
    if controls.vehicle is some(vehicle) {
      if playback.game.phase == :loading {
        <ParkingPrompt vehicle={vehicle}/>
      } else {
        <RacePrompt vehicle={vehicle}/>
      }
    } else if playback.drive is some(drive) {
      <h2>"{name_of(drive.vehicle)} is on its way"</h2>
    } else if playback.activity is :playing_out {
      <h2>"Playing it out…"</h2>
    } else if computer.thinker is some(skill) {
      <h2>"The {skill.name} is thinking…"</h2>
    }
  </section>
}

view RacePrompt(vehicle: Vehicle) {
  <h2>"{playback.game.turn.title} to move"</h2>
  <p class="advice">
    if controls.aim is some(aim) and aim.is_detour {
      "That's a detour, since it gets no nearer to the ramp. It uses up one of yours."
    } else if controls.must_detour {
      "Nothing of yours can get nearer to the ramp, but you have to move. Take a detour."
    } else {
      "Pick a vehicle, and then a ring to drive it to. You have to move if you can."
    }
  </p>
  <div class="row">
    <HintButton/>
    if controls.aim is some(aim) and not aim.is_exit() {
      <MoveButton class="primary" move={aim.move} label="Drive to {place_name(aim.end())}"/>
    } else if (controls.aim else controls.choices.first_where(it => it.is_exit())) is some(exit) {
      <MoveButton
        class="primary"
        move={exit.move}
        label="Drive ashore for {playback.game.fare() * length_of(vehicle)}"
      />
    }
  </div>
}

view ParkingPrompt(vehicle: Vehicle) {
  live is_forced = playback.game.position.must_shut_out(playback.game.turn)

  <h2>"{playback.game.turn.title} to load"</h2>
  if session.is_try_shown { <AsBefore/> }
  if @is_forced {
    <p class="forced">"Every place shuts something out, so you lose no fare by it."</p>
  }
  if controls.preview is some(next) and describe_shut_out(playback.game, next) is some(outcome) {
    <p class="advice danger">"Parking here shuts out {outcome}"</p>
  } else if advisor.escape_of(vehicle) is some(escape) {
    <p class="advice">{prospects(escape, advisor.blocked_by(vehicle))}</p>
  } else {
    <p class="advice">
      "Choose a place on the deck for {name_of(vehicle)}. Later it has to leave by the yellow ramp."
    </p>
  }
  <div class="row">
    <HintButton/>
    <button
      data-tip="Rotate, or right-click the deck"
      data-tip-keys="R"
      on.click={controls.rotate()}
    >
      <Icon name={icons.rotate_cw}/>
      if controls.is_lengthwise { "Lengthwise" } else { "Crosswise" }
    </button>
    if controls.aim is some(aim) {
      <MoveButton class="primary" move={aim.move} label="Park at {place_name(aim.end())}"/>
    }
  </div>
}

view HintButton() {
  <button data-tip="Point at a good move" data-tip-keys="H" on.click={advisor.hint()}>
    <Icon name={icons.lightbulb}/>"Hint"
  </button>
}

fn prospects(escape: Escape, blocked: [Vehicle]) -> Text {
  distance = escape.legs.size.with_noun("move", "moves")
  ahead = if escape.blockers.is_empty() {
    "a clear way"
  } else {
    "{escape.blockers.size} in its way"
  }

  behind = if blocked.is_empty() { "nobody" } else { blocked.size.with_noun("vehicle", "vehicles") }
  "Here it's {distance} from the shore, with {ahead}. It would block {behind}."
}
