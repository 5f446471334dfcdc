// The result, and the review of how it came about.
import widgets/tabs
import ../session
import ../session/starting
import ../session/switching
import ../tries/comparison_panel { Comparison, EarningsTable }
import ../words { verdict }
import ./awkward_parking { AwkwardParking }
import ./findings { Findings }
import ./inquiry
import ./parkings { Parkings }
import ./stepper { Stepper }
import ./timeline { Timeline }

table Sheet | title: Str {
  delays    | "Delays"
  parkings  | "Parkings"
  earnings  | "Earnings"
}

pub view ReviewPanel() {
  var chosen = Sheet.delays
  live sheets = Sheet.all.filter(it => it != :earnings or session.is_try_shown)
  live sheet: Sheet = if @sheets.has(@chosen) { @chosen } else { :delays }
  live end = session.history.latest()

  <section
    id="result"
    class="result"
    class.red={@end.winner() == :red}
    class.blue={@end.winner() == :blue}
    aria-label="Result"
    tabindex="-1"
  >
    <div>
      <h2>{verdict(@end)}</h2>
      if @end.is_gridlocked() {
        <p class="muted">"It ended in gridlock, and what's still aboard earns nothing."</p>
      }
    </div>
    if session.is_try_shown {
      <button class="primary" on.click={switching.back_to_real_game()}>
        "Back to the real game"
      </button>
    } else {
      <button class="primary" on.click={starting.play_again()}>"Play again"</button>
    }
  </section>
  if session.is_try_shown { <Comparison/> }

  // After any other game this is in the banner, which here would cover the stuck vehicles.
  if @end.is_gridlocked() and inquiry.worst_parking is some(worst) {
    <div class="awkward"><AwkwardParking worst={worst}/></div>
  }
  <Stepper/>
  <div>
    <tabs.Tabs
      id="review"
      aria-label="Review"
      items={@sheets}
      selected={@sheet}
      on.select={@chosen = value}
    >
      view label(item) { {item.title} }
    </tabs.Tabs>
    <tabs.Panel id="review" class="stack">
      match @sheet {
        :delays => <Timeline/>
        :parkings => <Parkings/>
        :earnings => <EarningsTable/>
      }
    </tabs.Panel>
  </div>
  <Findings/>
}
