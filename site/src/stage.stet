// The board, and the notices that lie over it.
import ./banner { Banner }
import ./board { Board }
import ./news { describe_move }
import ./review/inquiry
import ./rules/fares { fare_after, round_after }
import ./session
import ./session/playback
import ./tries/try_words { game_name }

pub view Stage() {
  <div class="stage" class.pier-below={session.setup.deck.exit_ramp().side == :south}>
    <Board/>
    <Banner/>
    <Signboard/>
    if session.games.shown is some(slot) { <p class="try-mark">{game_name(slot)}</p> }
    <Caption/>
  </div>
}

// Shows how far the game has got, and what an exit pays now.
view Signboard() {
  <p class="signboard">
    match playback.game.phase {
      :loading => {
        <span>"Loading"</span>
        <strong>"{playback.game.position.layout.places.count(it => it == :waiting)} to go"</strong>
      }
      :racing => {
        // A delay may be on a turn that was missed, just before the one that the game is at.
        turns = inquiry.delay?.turn.number else playback.game.race_turns
        <span>"Round {round_after(turns)}"</span>
        <strong>"{fare_after(turns)} a square"</strong>
      }
      :over => <strong>
        if playback.game.is_gridlocked() { "Gridlock" } else { "Deck clear" }
      </strong>
    }
  </p>
}

view Caption() {
  <p class="caption" role="status">
    if playback.moment > 0 {
      {describe_move(session.history.moments[playback.moment - 1], playback.game)}
    }
  </p>
}
