// How the page says things.
import ./rules/fleet { Vehicle, number_of, owner_of }
import ./rules/game { Game }
import ./rules/geometry { Pose, Square }

pub fn column_name(x: Int) -> Text { "{Char(u8(65 + x))}" }

pub fn square_name(square: Square) -> Text { "{column_name(square.x)}{square.y + 1}" }

// A place reads the same whichever way its vehicle faces.
pub fn place_name(pose: Pose) -> Text {
  "{square_name(pose.aligned().back())}–{square_name(pose.aligned().front)}"
}

expect place_name(Pose { front: Square { x: 5, y: 0 }, heading: :north, length: 3 }) == "F1–F3"
expect place_name(Pose { front: Square { x: 7, y: 5 }, heading: :east, length: 2 }) == "G6–H6"

// A vehicle's name as its token has it, such as R4.
pub fn short_name(vehicle: Vehicle) -> Text {
  "{owner_of(vehicle).title.first_bytes(1)}{number_of(vehicle)}"
}

pub fn listed(names: [Text]) -> Text {
  last = names.last() else return ""
  if names.size == 1 { last } else { "{names[..names.size - 1].join(", ")} and {last}" }
}

expect listed(["a"]) == "a" and listed(["a", "b", "c"]) == "a, b and c"

pub fn verdict(game: Game) -> Text {
  winner = game.winner() else return "A draw, at {game.score(:red)} each"
  "{winner.title} wins, {game.score(winner)} to {game.score(winner.rival())}"
}

pub fn lead_text(red_lead: Int) -> Text {
  if red_lead == 0 {
    "level"
  } else {
    "{if red_lead > 0 { "Red" } else { "Blue" }} by {red_lead.abs()}"
  }
}
