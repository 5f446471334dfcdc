// Compares the finished try that's shown with the real game.
import extra/data_table
import ../session
import ../token { Token }
import ../words { verdict }
import ./comparison { earnings_in, first_difference, gain, stop_of }
import ./try_words { stop_name }

pub view Comparison() {
  live gained = gain(session.games.real.latest(), session.history.latest())

  <section class="comparison" aria-label="Compared with the real game">
    if @gained is some((player, amount)) {
      <h3 class={player.name}>"{player.title} does {amount} better than in the real game"</h3>
    } else {
      <h3>"Neither side gained on the real game"</h3>
    }
    <p>"Real game: {verdict(session.games.real.latest())}."</p>
    <p>"This try: {verdict(session.history.latest())}."</p>
    <p>{difference()}</p>
  </section>
}

fn difference() -> Text {
  index = first_difference(session.games.real, session.history) else return "No move differs."
  tried = stop_of(session.history, index).map(stop_name) else "no move"
  real = stop_of(session.games.real, index).map(stop_name) else "no move"
  "The first difference is move {index + 1}: {tried}, where the real game had {real}."
}

pub view EarningsTable() {
  live columns = [
    data_table.column("vehicle", "Vehicle"),
    data_table.column("real", "Real"),
    data_table.column("tried", "Try"),
    data_table.column("change", "Change"),
  ]
  live rows = earnings_in(session.games.real.latest(), session.history.latest())
  live table = data_table.table(@rows, row => "{row.vehicle}", @columns)

  <data_table.Table table={@table} label="Earnings" cards={false} class="earnings">
    view cell(row, field) {
      match field {
        "vehicle" => <Token vehicle={row.vehicle}/>
        "change" => if row.change > 0 {
          "+{row.change}"
        } else if row.change < 0 {
          "−{-row.change}"
        }
        else => "{@table.cell_text(row, field)}"
      }
    }
  </data_table.Table>
  <p class="muted">"The race differs too, so one try doesn't prove a parking better."</p>
}
