// Names the most awkward parking, and leads to its story.
import ../rules/fleet { name_of, owner_of }
import ./inquiry
import ./tally { Tally }

pub view AwkwardParking(worst: Tally) {
  <p>
    "The most awkward parking was {name_of(worst.vehicle)} at "
    <span>{worst.place}</span>
    ". It held {owner_of(worst.vehicle).rival().title} up "
    "{worst.rival_delays.with_noun("time", "times")}."
  </p>
  <button on.click={inquiry.show_parking(worst.vehicle)}>"See that parking"</button>
}
