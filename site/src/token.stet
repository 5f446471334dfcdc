// A vehicle's name in short, such as R1, in its owner's color.
import ./rules/fleet { Vehicle, name_of, number_of, owner_of }

pub view Token(vehicle: Vehicle, ...abbr) {
  <abbr class="token {owner_of(vehicle).name}" title={name_of(vehicle)} ...>
    "{owner_of(vehicle).title.first_bytes(1)}{number_of(vehicle)}"
  </abbr>
}
