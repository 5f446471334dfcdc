// Says which game is shown, at the top of the panel.
import ../session
import ../session/playback
import ../words { game_name }

pub view TryBar() {
  <section
    id="try-bar"
    class="try-bar"
    class.is-try={session.games.shown is not none}
    aria-label={game_name(session.games.shown)}
    tabindex="-1"
  >
    <p>
      <strong>{game_name(session.games.shown)}</strong>
      if session.games.shown is none {
        <small class="muted">" Undo is off while it has tries."</small>
      }
    </p>
    if session.can_play_out and playback.activity is not :playing_out {
      <button class="small" on.click={session.play_it_out()}>"Play it out"</button>
    }
    <button class="small" on.click={Window.focus("game-list")}>"All games"</button>
  </section>
}
