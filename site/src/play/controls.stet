// The move that a player is in the middle of choosing.
import ../rules/fleet { Vehicle }
import ../rules/game { Game, Move }
import ../rules/geometry { Heading, Square }
import ../session
import ../session/person
import ../session/playback
import ./choices {
  Choice, choices_for, maneuver_at, movable_vehicles, parking_at, pointable_squares,
}

const middle_square = Square { x: 3, y: 2 }

var picked: Vehicle? = none
var pointed_at: Square? = none
var resting_square = middle_square
pub var is_lengthwise = true

live is_loading = playback.game.phase == :loading

// The squares that can be pointed at. The Tab key stops at just one, where the cursor last was.
pub live squares: List<Square> = pointable_squares(playback.game)

pub live tab_stop = if @squares.has(@resting_square) { @resting_square } else { middle_square }

// The ramp's squares come and go, and there's no cursor on one that has gone.
pub live cursor: Square? = if @squares.has(try @pointed_at) { @pointed_at } else { none }

// The vehicles that the player could move this turn.
pub live movable: List<Vehicle> = if person.may_move { movable_vehicles(playback.game) } else { [] }

// The longest of those is in hand until another is picked, unless a try starts with its own.
pub live vehicle: Vehicle? = match (@picked, session.games.vehicle_to_try(playback.moment)) {
  (some(chosen), _) if @movable.has(chosen) => chosen
  (_, some(tried)) if @movable.has(tried) => tried
  else => @movable.first()
}

pub live choices: List<Choice> = if @vehicle is some(vehicle) {
  choices_for(playback.game, vehicle)
} else {
  []
}

pub live must_detour =
  @movable.all(it => choices_for(playback.game, it).all(choice => choice.is_detour))

// The move that a click would make, and the game that it would lead to.
pub live aim: Choice? = choice_at(try @cursor)
live aimed_move = @aim?.move
pub live preview: Game? = playback.game.after(try @aimed_move)

task forget_between_games {
  restart on session.games.shown

  @picked = none
}

fn choice_at(square: Square) -> Choice? {
  if @is_loading { return parking_at(@choices, square, @is_lengthwise) }
  maneuver_at(@choices, square)
}

pub fn pick(candidate: Vehicle) {
  if @movable.has(candidate) { @picked = candidate }
}

pub fn pick_next() {
  index = @movable.find(@vehicle else return) else return
  pick(@movable[(index + 1) % @movable.size])
}

pub fn point_at(square: Square?) {
  @pointed_at = square
  @resting_square = square else @resting_square
}

// The first arrow key brings the cursor back, and each one after that moves it.
pub fn nudge(heading: Heading) {
  next = @cursor?.moved(heading, 1) else @tab_stop
  if @squares.has(next) { point_at(next) }
  focus_cursor()
}

pub fn focus_cursor() {
  if @cursor is some(square) { Window.focus("square-{square.x}-{square.y}") }
}

pub fn rotate() { @is_lengthwise = not @is_lengthwise }

// Takes up the move's vehicle, and points at the move.
pub fn propose(move: Move) {
  pick(move.vehicle())
  choice = @choices.first_where(it => it.move == move) else return
  point_at(choice.square)
  if @is_loading { @is_lengthwise = choice.end().heading.is_lengthwise() }
}

// Picks the vehicle that's on the square, or makes the move that leads there.
pub fn press(square: Square) {
  point_at(square)
  if playback.game.position.layout.vehicle_on(square) is some(occupant) { return pick(occupant) }
  if @aim is some(choice) { make(choice.move) }
}

pub fn make(move: Move) {
  @picked = none
  @pointed_at = none
  person.play(move)
}
