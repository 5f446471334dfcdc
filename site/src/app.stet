import icons { Icon }
import widgets/shortcuts
import widgets/toasts
import widgets/tooltips
import ./advice/forecast_panel { ForecastPanel }
import ./board { Board }
import ./help { HelpDialog }
import ./keys
import ./new_game { NewGameDialog }
import ./news { describe_move }
import ./play/prompt { Prompt }
import ./play/scoreboard { Scoreboard }
import ./review/inquiry
import ./review/review_panel { ReviewPanel }
import ./rules/fares { fare_after, round_after }
import ./session

view Page() {
  var is_setting_up = false
  var is_helping = false
  var listener = shortcuts.Listener()

  <main
    class="game"
    on.keydown={if @listener.press(event, keys.commands) is some(order) { keys.carry_out(order) }}
  >
    <header class="masthead">
      <h1>"Last On, First Off"</h1>
      <button
        class="ghost icon"
        aria-label="Undo"
        data-tip="Undo"
        disabled={not session.can_undo}
        on.click={session.undo()}
      >
        <Icon name={icons.undo_2}/>
      </button>
      <button class="small ghost" on.click={@is_helping = true}>"Rules"</button>
      <button class="small" on.click={@is_setting_up = true}>"New game"</button>
    </header>
    <div class="stage"><Board/><Signboard/><Caption/></div>
    <div class="panel">
      if session.is_reviewing {
        <ReviewPanel/>
      } else {
        <Prompt/>
        <Scoreboard/>
        <ForecastPanel/>
      }
    </div>
    if @is_setting_up { <NewGameDialog on.close={@is_setting_up = false}/> }
    if @is_helping { <HelpDialog on.close={@is_helping = false}/> }
    <toasts.ToastList/>
    <tooltips.Tooltips/>
  </main>
}

// Shows how far the game has got, and what an exit pays now.
view Signboard() {
  <p class="signboard">
    match session.game.phase {
      :loading => {
        <span>"Loading"</span>
        <strong>"{session.game.position.layout.places.count(it => it == :waiting)} to go"</strong>
      }
      :racing => {
        // A delay may be on a turn that was missed, just before the one that the game is at.
        turns = inquiry.delay?.turn.number else session.game.race_turns
        <span>"Round {round_after(turns)}"</span>
        <strong>"{fare_after(turns)} a square"</strong>
      }
      :over => <strong>
        if session.game.is_gridlocked() { "Gridlock" } else { "All ashore" }
      </strong>
    }
  </p>
}

view Caption() {
  <p class="caption" role="status">
    if session.moment > 0 {
      {describe_move(session.history.moments[session.moment - 1], session.game)}
    }
  </p>
}
