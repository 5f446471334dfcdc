// A vehicle's name in short, such as R1, in its owner's color.
import ./rules/fleet { Vehicle, name_of, owner_of }
import ./words { short_name }

pub view Token(vehicle: Vehicle, ...abbr) {
  <abbr class="token {owner_of(vehicle).name}" title={name_of(vehicle)} ...>
    {short_name(vehicle)}
  </abbr>
}
