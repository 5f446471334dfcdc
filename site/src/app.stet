import icons { Icon }
import widgets/dialog
import widgets/toasts
import widgets/tooltips
import ./advice/forecast_panel { ForecastPanel }
import ./help { HelpDialog }
import ./keys
import ./new_game { NewGameDialog }
import ./play/prompt { Prompt }
import ./play/scoreboard { Scoreboard }
import ./review/review_panel { ReviewPanel }
import ./session
import ./session/person
import ./session/playback
import ./session/starting
import ./stage { Stage }
import ./tries/game_list { GameList }
import ./tries/games { Games }
import ./tries/try_bar { TryBar }

// Play again never discards a try without asking, and only New game has another way to start a
// game.
claim before starting.rematch() { Games.try_count returned 0 or dialog.confirm returned true }
claim never uses session.start except [starting.rematch, NewGameDialog]

view Page() {
  var is_setting_up = false
  var is_helping = false

  <main class="game" on.keydown={keys.press(event)}>
    <header class="masthead">
      <h1>"Last On, First Off"</h1>
      <button
        class="ghost icon"
        aria-label="Undo"
        data-tip="Undo"
        disabled={not person.can_undo}
        on.click={person.undo()}
      >
        <Icon name={icons.undo_2}/>
      </button>
      <button class="small ghost" on.click={@is_helping = true}>"Rules"</button>
      <button class="small" on.click={@is_setting_up = true}>"New game"</button>
    </header>
    <Stage/>
    <div class="panel">
      if session.games.has_tries() { <TryBar/> }
      if playback.is_reviewing {
        <ReviewPanel/>
      } else {
        <Prompt/>
        <Scoreboard/>
        <ForecastPanel/>
      }
      if session.games.has_tries() { <GameList/> }
    </div>
    if @is_setting_up { <NewGameDialog on.close={@is_setting_up = false}/> }
    if @is_helping { <HelpDialog on.close={@is_helping = false}/> }
    <dialog.ConfirmDialog/>
    <toasts.ToastList/>
    <tooltips.Tooltips/>
  </main>
}
