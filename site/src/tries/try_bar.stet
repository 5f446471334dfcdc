// Says which game is shown, at the top of the panel.
import ../session
import ../session/playing_out
import ./try_words { game_name }

pub view TryBar() {
  <section
    id="try-bar"
    class="try-bar"
    class.is-try={session.is_try_shown}
    aria-label={game_name(session.games.shown)}
    tabindex="-1"
  >
    <p>
      <strong>{game_name(session.games.shown)}</strong>
      if not session.is_try_shown {
        <small class="muted">" Undo is off while it has tries."</small>
      }
    </p>
    if playing_out.can_start {
      <button class="small" on.click={playing_out.start()}>"Play it out"</button>
    }
    <button class="small" on.click={Window.focus("game-list")}>"All games"</button>
  </section>
}
