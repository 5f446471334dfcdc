// The two dispatchers, and the five vehicles that each of them has.
import json { Json }
import ./geometry { Length }

pub table Player | title: Str {
  red            | "Red"
  blue           | "Blue"
}

pub Player is Json

pub table Kind | length: Length {
  car          | 2
  van          | 3
  trailer      | 4
}

pub const fleet_size = 5
pub const vehicle_count = 10

// Red has the first five, and Blue the rest. Each fleet is in order of length, longest first.
pub type Vehicle = Int where 0 <= it < vehicle_count

pub const all_vehicles: [Vehicle; vehicle_count] = [0, 1, 2, 3, 4, 5, 6, 7, 8, 9]

pub fn Player.rival(self) -> Player {
  if self == :red { :blue } else { :red }
}

pub fn Player.fleet(self) -> [Vehicle; fleet_size] {
  claim every vehicle: Vehicle { result.has(vehicle) == (owner_of(vehicle) == self) }

  if self == :red { [0, 1, 2, 3, 4] } else { [5, 6, 7, 8, 9] }
}

pub fn owner_of(vehicle: Vehicle) -> Player {
  if vehicle < fleet_size { :red } else { :blue }
}

// The number that's painted on its roof.
pub fn number_of(vehicle: Vehicle) -> Int { vehicle % fleet_size + 1 }

pub fn kind_of(vehicle: Vehicle) -> Kind {
  match number_of(vehicle) {
    1 => :trailer
    2 | 3 => :van
    else => :car
  }
}

pub fn length_of(vehicle: Vehicle) -> Length { kind_of(vehicle).length }

pub fn name_of(vehicle: Vehicle) -> Text {
  "{owner_of(vehicle).title} {kind_of(vehicle).name} {number_of(vehicle)}"
}

expect name_of(0) == "Red trailer 1" and name_of(7) == "Blue van 3" and name_of(9) == "Blue car 5"
