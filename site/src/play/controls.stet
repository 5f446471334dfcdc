// The move that a player is in the middle of choosing.
import ../rules/fleet { Vehicle, owner_of }
import ../rules/game { Game }
import ../rules/geometry { Square }
import ../session
import ./choices { Choice, parking_at, parking_choices }

var picked: Vehicle? = none
pub var cursor: Square? = none
pub var is_lengthwise = true

// While loading, the longest waiting vehicle is in hand until another is picked.
pub live vehicle: Vehicle? = match @picked {
  some(chosen) if can_pick(chosen) => chosen
  else => session.game.turn.fleet().first_where(can_pick)
}

pub live choices: List<Choice> = if @vehicle is some(vehicle) {
  parking_choices(session.game, vehicle)
} else {
  []
}

// The move that a click would make, and the game that it would lead to.
pub live aim: Choice? = parking_at(@choices, try @cursor, @is_lengthwise)
live aimed_move = @aim?.move
pub live preview: Game? = session.game.after(try @aimed_move)

pub fn can_pick(candidate: Vehicle) -> Bool {
  owner_of(candidate) == session.game.turn and session.game.position.is_waiting(candidate)
}

pub fn pick(candidate: Vehicle) {
  if can_pick(candidate) { @picked = candidate }
}

pub fn point_at(square: Square?) { @cursor = square }

pub fn rotate() { @is_lengthwise = not @is_lengthwise }

pub fn confirm() {
  choice = @aim else return
  @picked = none
  @cursor = none
  session.play(choice.move)
}
