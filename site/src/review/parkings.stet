// The parkings, with those that most held up the other side first.
import extra/data_table
import ../rules/fleet { name_of }
import ../session
import ../token { Token }
import ./inquiry
import ./tally { tally_parkings }

pub view Parkings() {
  live columns = [
    data_table.column("move", "Move"),
    data_table.column("place", "Parking", sortable: false),
    data_table.column("rival_delays", "Held rival"),
    data_table.column("own_delays", "Held own"),
  ]
  live tallies = tally_parkings(session.history, inquiry.delays)
  live table =
    data_table.table(@tallies, tally => "{tally.move}", @columns, default_sort: "-rival_delays")

  <data_table.Table table={@table} label="Parkings" cards={false} class="parkings">
    view cell(tally, field) {
      if field == "place" {
        <Token vehicle={tally.vehicle}/>
        " "
        <button
          class="link"
          aria-label="{name_of(tally.vehicle)} at {tally.place}"
          aria-current={inquiry.parking?.vehicle == tally.vehicle}
          on.click={inquiry.show_parking(tally.vehicle)}
        >
          {tally.place}
        </button>
      } else {
        "{@table.cell_text(tally, field)}"
      }
    }
  </data_table.Table>
  <p class="muted">
    "Each turn that a vehicle spent stuck behind this one counts once, but only if this one hadn't "
    "moved yet."
  </p>
}
