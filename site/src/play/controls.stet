// The move that a player is in the middle of choosing.
import ../rules/fleet { Vehicle }
import ../rules/game { Game, Move }
import ../rules/geometry { Square }
import ../session
import ./choices { Choice, choices_for, parking_at }

var picked: Vehicle? = none
pub var cursor: Square? = none
pub var is_lengthwise = true

live is_loading = session.game.phase == :loading

// The vehicles that the player could move this turn.
pub live movable: List<Vehicle> = if session.takes_moves {
  session.game.turn.fleet().filter(can_move)
} else {
  []
}

// The longest of those is in hand until another is picked.
pub live vehicle: Vehicle? = match @picked {
  some(chosen) if @movable.has(chosen) => chosen
  else => @movable.first()
}

pub live choices: List<Choice> = if @vehicle is some(vehicle) {
  choices_for(session.game, vehicle)
} else {
  []
}

// The move that a click would make, and the game that it would lead to.
pub live aim: Choice? = choice_at(try @cursor)
live aimed_move = @aim?.move
pub live preview: Game? = session.game.after(try @aimed_move)

fn can_move(candidate: Vehicle) -> Bool {
  match session.game.phase {
    :loading => session.game.position.is_waiting(candidate)
    :racing => not session.game.position.maneuvers_of(candidate).is_empty()
    :over => false
  }
}

fn choice_at(square: Square) -> Choice? {
  if @is_loading { return parking_at(@choices, square, @is_lengthwise) }
  @choices.first_where(choice => choice.square == square)
}

pub fn pick(candidate: Vehicle) {
  if @movable.has(candidate) { @picked = candidate }
}

pub fn point_at(square: Square?) { @cursor = square }

pub fn rotate() { @is_lengthwise = not @is_lengthwise }

// Takes up the move's vehicle, and points at the move.
pub fn propose(move: Move) {
  pick(move.vehicle())
  choice = @choices.first_where(it => it.move == move) else return
  @cursor = choice.square
  if @is_loading { @is_lengthwise = choice.end().heading.is_lengthwise() }
}

// Picks the vehicle that's on the square, or makes the move that leads there.
pub fn press(square: Square) {
  @cursor = square
  if session.game.position.layout.vehicle_on(square) is some(occupant) { return pick(occupant) }
  if @aim is some(choice) { make(choice) }
}

pub fn make(choice: Choice) {
  move = choice.move
  @picked = none
  @cursor = none
  session.play(move)
}
