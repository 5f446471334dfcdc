// The result, and the review of how it came about.
import ../session
import ../words { verdict }
import ./findings { Findings }
import ./stepper { Stepper }
import ./timeline { Timeline }

pub view ReviewPanel() {
  live end = session.history.latest()

  <section class="result" class.red={@end.winner() == :red} class.blue={@end.winner() == :blue}>
    <div>
      <h2>{verdict(@end)}</h2>
      if @end.is_gridlocked() {
        <p class="muted">"It ended in gridlock, and what's still aboard earns nothing."</p>
      }
    </div>
    <button class="primary" on.click={session.start(session.setup)}>"Play again"</button>
  </section>
  <Stepper/>
  <div class="stack"><Timeline/></div>
  <Findings/>
}
