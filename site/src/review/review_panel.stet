// The result, and the review of how it came about.
import widgets/tabs
import ../session
import ../tries/comparison_panel { Comparison, EarningsTable }
import ../words { verdict }
import ./awkward_parking { AwkwardParking }
import ./findings { Findings }
import ./inquiry
import ./parkings { Parkings }
import ./stepper { Stepper }
import ./timeline { Timeline }

table Sheet | title: Str {
  delays    | "Delays"
  parkings  | "Parkings"
  earnings  | "Earnings"
}

pub view ReviewPanel() {
  var chosen = Sheet.delays
  live is_try = session.games.shown is not none
  live sheets = Sheet.all.filter(it => it != :earnings or @is_try)
  live sheet: Sheet = if @sheets.has(@chosen) { @chosen } else { :delays }
  live end = session.history.latest()

  <section
    id="result"
    class="result"
    class.red={@end.winner() == :red}
    class.blue={@end.winner() == :blue}
    aria-label="Result"
    tabindex="-1"
  >
    <div>
      <h2>{verdict(@end)}</h2>
      if @end.is_gridlocked() {
        <p class="muted">"It ended in gridlock, and what's still aboard earns nothing."</p>
      }
    </div>
    if @is_try {
      <button class="primary" on.click={session.leave_try()}>"Back to the real game"</button>
    } else {
      <button class="primary" on.click={session.play_again()}>"Play again"</button>
    }
  </section>
  if @is_try { <Comparison/> }

  // After any other game this is in the banner, which here would cover the stuck vehicles.
  if @end.is_gridlocked() and inquiry.worst_parking is some(worst) {
    <div class="awkward"><AwkwardParking worst={worst}/></div>
  }
  <Stepper/>
  <div>
    <tabs.Tabs
      id="review"
      aria-label="Review"
      items={@sheets}
      selected={@sheet}
      on.select={@chosen = value}
    >
      view label(item) { {item.title} }
    </tabs.Tabs>
    <tabs.Panel id="review" class="stack">
      match @sheet {
        :delays => <Timeline/>
        :parkings => <Parkings/>
        :earnings => <EarningsTable/>
      }
    </tabs.Panel>
  </div>
  <Findings/>
}
