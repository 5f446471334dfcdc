// The result, and the review of how it came about.
import widgets/tabs
import ../session
import ../words { verdict }
import ./awkward_parking { AwkwardParking }
import ./findings { Findings }
import ./inquiry
import ./parkings { Parkings }
import ./stepper { Stepper }
import ./timeline { Timeline }

table Sheet | title: Str {
  delays    | "Delays"
  parkings  | "Parkings"
}

pub view ReviewPanel() {
  var sheet = Sheet.delays
  live end = session.history.latest()

  <section class="result" class.red={@end.winner() == :red} class.blue={@end.winner() == :blue}>
    <div>
      <h2>{verdict(@end)}</h2>
      if @end.is_gridlocked() {
        <p class="muted">"It ended in gridlock, and what's still aboard earns nothing."</p>
      }
    </div>
    <button class="primary" on.click={session.start(session.setup)}>"Play again"</button>
  </section>

  // After any other game this is in the banner, which here would cover the stuck vehicles.
  if @end.is_gridlocked() and inquiry.worst_parking is some(worst) {
    <div class="awkward"><AwkwardParking worst={worst}/></div>
  }
  <Stepper/>
  <div>
    <tabs.Tabs
      id="review"
      aria-label="Review"
      items={Sheet.all}
      selected={@sheet}
      on.select={@sheet = value}
    >
      view label(item) { {item.title} }
    </tabs.Tabs>
    <tabs.Panel id="review" class="stack">
      match @sheet {
        :delays => <Timeline/>
        :parkings => <Parkings/>
      }
    </tabs.Panel>
  </div>
  <Findings/>
}
