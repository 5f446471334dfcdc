// How the page says things.
import ./review/waits { Wait }
import ./rules/fleet { Vehicle, number_of, owner_of }
import ./rules/game { Game }
import ./rules/geometry { Pose, Square }
import ./tries/comparison { Stop }
import ./tries/games { Slot }

pub fn column_name(x: Int) -> Text { "{Char(u8(65 + x))}" }

pub fn square_name(square: Square) -> Text { "{column_name(square.x)}{square.y + 1}" }

// A place reads the same whichever way its vehicle faces.
pub fn place_name(pose: Pose) -> Text {
  "{square_name(pose.aligned().back())}–{square_name(pose.aligned().front)}"
}

expect place_name(Pose { front: Square { x: 5, y: 0 }, heading: :north, length: 3 }) == "F1–F3"
expect place_name(Pose { front: Square { x: 7, y: 5 }, heading: :east, length: 2 }) == "G6–H6"

// A vehicle's name as its token has it, such as R4.
pub fn short_name(vehicle: Vehicle) -> Text {
  "{owner_of(vehicle).title.first_bytes(1)}{number_of(vehicle)}"
}

pub fn stop_name(stop: Stop) -> Text {
  "{short_name(stop.vehicle)} {stop.place.map(place_name) else "ashore"}"
}

pub fn listed(names: [Text]) -> Text {
  last = names.last() else return ""
  if names.size == 1 { last } else { "{names[..names.size - 1].join(", ")} and {last}" }
}

expect listed(["a"]) == "a" and listed(["a", "b", "c"]) == "a, b and c"

pub fn round_noun(count: Size) -> Str {
  if count == 1 { "round" } else { "rounds" }
}

// A wait's rounds, as in "4" or "6–8".
pub fn round_numbers(wait: Wait) -> Text {
  if wait.delays.size == 1 {
    "{wait.first_round()}"
  } else {
    "{wait.first_round()}–{wait.last_round()}"
  }
}

// A wait's rounds, as in "round 4" or "rounds 6–8".
pub fn rounds_name(wait: Wait) -> Text { "{round_noun(wait.delays.size)} {round_numbers(wait)}" }

pub fn game_name(shown: Slot?) -> Text {
  if shown is some(slot) { "Try {slot + 1}" } else { "Real game" }
}

pub fn verdict(game: Game) -> Text {
  winner = game.winner() else return "A draw, at {game.score(:red)} each"
  "{winner.title} wins, {game.score(winner)} to {game.score(winner.rival())}"
}

pub fn lead_text(red_lead: Int) -> Text {
  if red_lead == 0 {
    "level"
  } else {
    "{if red_lead > 0 { "Red" } else { "Blue" }} by {red_lead.abs()}"
  }
}
