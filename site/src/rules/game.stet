// A game at one moment, and the moves that lead on from it. There's no move that passes.
import json { Json }
import ./deck { Deck }
import ./ending { work_left }
import ./fares { fare_after, refund, round_after, top_fare }
import ./fleet { Player, Vehicle, all_vehicles, length_of, owner_of, vehicle_count }
import ./geometry { Pose }
import ./layout { is_moved, place_after }
import ./maneuver { Maneuver, goes_ashore }
import ./position { Position, detours_each }
import ./road { Route, end_of }

pub type Phase = loading | racing | over

pub type Move = park(vehicle: Vehicle, pose: Pose) | drive(vehicle: Vehicle, maneuver: Maneuver)
pub Move is Json

pub fn Move.vehicle(self) -> Vehicle {
  match self {
    :park(vehicle, _) | :drive(vehicle, _) => vehicle
  }
}

// The move parks the vehicle in just this pose, or else drives it.
pub spec fn Move.could_bring(self, vehicle: Vehicle, pose: Pose) -> Bool {
  self == :park(vehicle, pose) or (self is :drive(driven, _) and driven == vehicle)
}

// The path that a move took, which is what the page draws.
pub data Drive { vehicle: Vehicle, route: Route, in_reverse: Bool = false }

pub type Game {
  pub readonly position: Position,
  pub readonly phase: Phase = :loading,
  pub readonly turn: Player = :red,
  pub readonly race_turns: Size = 0,
  pub readonly earnings: [Int; vehicle_count] = [0; vehicle_count],
  pub readonly last_drive: Drive? = none,
}
  // Whoever has the turn has something to do with it.
  claim if @phase == :loading { @position.has_queue(@turn) }
  claim if @phase == :racing { @position.can_maneuver(@turn) }
  // The game doesn't end while anyone has a maneuver left.
  claim if @phase == :over {
    every player: Player { not @position.can_maneuver(player) }
  }
  // Nobody is left in the queue once the race starts, or waits there with nowhere to park.
  claim every vehicle: Vehicle {
    if @position.is_waiting(vehicle) { @phase == :loading and @position.has_way_to_park(vehicle) }
  }
  // No vehicle costs its owner anything, or earns more than the top fare.
  claim every vehicle: Vehicle { 0 <= @earnings[vehicle] <= top_fare * length_of(vehicle) }
  // A vehicle that's in the queue or on the deck has earned nothing.
  claim every vehicle: Vehicle {
    if @position.layout.places[vehicle] is :waiting | :parked(_) { @earnings[vehicle] == 0 }
  }
  // Nobody takes more detours than they have, and the fare doesn't fall before the race.
  claim every player: Player { 0 <= @position.detours_left(player) <= detours_each }
  claim if @phase == :loading { @race_turns == 0 }

// Red is to load, the deck is empty, and nobody has taken a detour.
pub spec fn Game.is_new(self) -> Bool {
  @phase == :loading
    and @turn == :red
    and (every vehicle: Vehicle { @position.is_waiting(vehicle) })
    and every player: Player { @position.detours_left(player) == detours_each }
}

pub fn Game.new(ferry: Deck) -> Game {
  claim result.is_new() and result.position.layout.deck == ferry

  Game { position: Position(ferry) }
}

// The race has had this many turns, and the next is this player's. If they can't move and the rival
// can, they miss it, and it's counted all the same.
pub spec fn Game.is_due_to(self, due: Player, turns_gone: Int) -> Bool {
  is_missed = not @position.can_maneuver(due) and @position.can_maneuver(due.rival())
  @phase != :loading
    and @turn == (if is_missed { due.rival() } else { due })
    and @race_turns == turns_gone + if is_missed { 1 } else { 0 }
}

pub fn Game.round(self) -> Int { round_after(@race_turns) }

pub fn Game.fare(self) -> Int { fare_after(@race_turns) }

pub fn Game.score(self, player: Player) -> Int { player.fleet().sum(vehicle => @earnings[vehicle]) }

// Nobody can move, though there are vehicles on the deck. Those earn nothing.
pub fn Game.is_gridlocked(self) -> Bool {
  @phase == :over and @position.layout.places.any(place => place is :parked(_))
}

// This is none for a draw, and for a game that isn't over.
pub fn Game.winner(self) -> Player? {
  if @phase != :over or @score(:red) == @score(:blue) { return none }
  if @score(:red) > @score(:blue) { :red } else { :blue }
}

// Returns none if the move isn't legal.
pub fn Game.after(self, move: Move) -> Game? {
  // Every game ends, since each move uses up some of what's left to do.
  claim if result is some(next) { 0 <= work_left(next.position) < work_left(@position) }

  // It's still the same ferry, so the same maneuvers are detours.
  claim if result is some(next) { next.position.is_same_ferry(@position) }

  // A vehicle only comes to a place by a move of its own.
  claim if result is some(next) {
    every vehicle: Vehicle {
      if next.position.layout.places[vehicle] is :parked(pose) {
        @position.layout.places[vehicle] == :parked(pose) or move.could_bring(vehicle, pose)
      }
    }
  }

  match move {
    :park(vehicle, pose) => @after_parking(vehicle, pose)
    :drive(vehicle, maneuver) => @after_maneuver(vehicle, maneuver)
  }
}

fn Game.after_parking(self, vehicle: Vehicle, pose: Pose) -> Game? {
  spec is_due = @phase == :loading and owner_of(vehicle) == @turn and @position.is_waiting(vehicle)

  // A vehicle may park wherever it can reach, and nowhere else.
  claim every route: Route {
    if is_due and @position.is_way_to_park(vehicle, route) and end_of(route) == pose {
      result is not none
    }
  }

  claim if result is some(next) {
    is_due
      and next.last_drive is some(drive)
      and @position.is_way_to_park(vehicle, drive.route)
      and end_of(drive.route) == pose
      and next.position.layout.places[vehicle] == :parked(pose)
  }

  // Nothing that's already on the deck moves.
  claim if result is some(next) {
    every other: Vehicle {
      @position.is_waiting(other)
        or next.position.layout.places[other] == @position.layout.places[other]
    }
  }

  // The turn goes to the rival if they have anything left to load.
  claim if result is some(next) and next.position.has_queue(@turn.rival()) {
    next.phase == :loading and next.turn == @turn.rival()
  }

  // Last on, first off: whoever parks last is due to start the race, with no detour used.
  claim if result is some(next) {
    next.position.detours == @position.detours
      and (next.phase == :loading or next.is_due_to(@turn, 0))
  }

  claim if result is some(next) {
    next.position.is_same_ferry(@position) and work_left(next.position) < work_left(@position)
  }

  // A vehicle is only shut out if it has nowhere left to park.
  claim if result is some(next) {
    every other: Vehicle {
      if other != vehicle and @position.is_waiting(other) {
        next.position.layout.places[other]
          == if next.position.has_way_to_park(other) { :waiting } else { :shut_out }
      }
    }
  }

  // That's when each of its ways to park crossed this place.
  claim if result is some(next) {
    every other: Vehicle {
      is_shut_out_between(self, next, other)
        == (other != vehicle
          and @position.is_waiting(other)
          and not @position.has_way_past(other, pose))
    }
  }

  // Each vehicle that this shuts out gets the top fare, if it's the rival's or the shut-out was
  // forced. No other earnings change.
  claim if result is some(next) {
    every other: Vehicle {
      is_paid = owner_of(other) != @turn or not @position.can_spare_all(@turn)
      next.earnings[other]
        == if is_shut_out_between(self, next, other) and is_paid {
          top_fare * length_of(other)
        } else {
          @earnings[other]
        }
    }
  }

  if @phase != :loading or owner_of(vehicle) != @turn { return none }
  if not @position.is_waiting(vehicle) { return none }
  route = try @position.ways_to_park(vehicle).first_where(way => end_of(way) == pose)

  var position = @position.with_parked(vehicle, route)
  spec parked = position
  unfitting = position.shut_out_unfitting()
  prove every other: Vehicle {
    unfitting.has(other) == (parked.is_waiting(other) and not parked.has_way_to_park(other))
  }

  prove every other: Vehicle {
    unfitting.has(other)
      == (other != vehicle
        and @position.is_waiting(other)
        and not @position.has_way_past(other, pose))
  }

  earnings = @refunded(unfitting)
  last_drive = Drive { vehicle, route }
  for turn in [@turn.rival(), @turn] {
    if position.has_queue(turn) { return Game { position, turn, earnings, last_drive } }
  }

  race_on(position, @turn, 0, earnings, last_drive)
}

// The earnings once the player to load has shut these vehicles out.
fn Game.refunded(self, losers: [Vehicle]) -> [Int; vehicle_count] {
  claim every vehicle: Vehicle {
    result[vehicle]
      == if losers.has(vehicle) {
        refund(vehicle, @turn, not @position.can_spare_all(@turn))
      } else {
        @earnings[vehicle]
      }
  }

  // Trying the other parkings is slow, and only matters to the player's own vehicles.
  is_forced = losers.any(loser => owner_of(loser) == @turn) and @position.must_shut_out(@turn)
  var earnings = @earnings
  for at, loser in losers {
    invariant every each: Vehicle {
      earnings[each]
        == if losers[..at].has(each) { refund(each, @turn, is_forced) } else { @earnings[each] }
    }

    earnings[loser] = refund(loser, @turn, is_forced)
  }

  earnings
}

pub spec fn is_shut_out_between(before: Game, after: Game, vehicle: Vehicle) -> Bool {
  before.position.is_waiting(vehicle) and after.position.layout.places[vehicle] == :shut_out
}

// The vehicles that were waiting before a move, and are shut out after it.
pub fn shut_out_between(before: Game, after: Game) -> List<Vehicle> {
  claim every vehicle: Vehicle {
    result.has(vehicle) == is_shut_out_between(before, after, vehicle)
  }

  all_vehicles.filter(vehicle => {
    before.position.is_waiting(vehicle) and after.position.layout.places[vehicle] == :shut_out
  })
}

spec fn leaves_no_own_unpaid(game: Game, next: Game) -> Bool {
  every own: Vehicle {
    if owner_of(own) == game.turn and is_shut_out_between(game, next, own) {
      next.earnings[own] == top_fare * length_of(own)
    }
  }
}

// Whatever the rival has done, the player to load has a parking that leaves none of their own
// vehicles unpaid on the quay.
pub proof fn nobody_has_to_lose_a_fare(game: Game) {
  require game.phase == :loading
  claim any vehicle: Vehicle {
    any route: Route {
      game.position.is_open_to(game.turn, vehicle, route)
        and if game.after_parking(vehicle, end_of(route)) returns outcome {
          outcome is some(next) and leaves_no_own_unpaid(game, next)
        }
    }
  }

  prove any vehicle: Vehicle {
    any route: Route {
      game.position.is_open_to(game.turn, vehicle, route)
        and (not game.position.can_spare_all(game.turn)
          or game.position.leaves_room(vehicle, end_of(route)))
    }
  }
}

// A player who could have parked without shutting anything out is paid nothing for what they do
// instead.
pub proof fn chosen_shut_out_never_pays(
  game: Game,
  harmless: (Vehicle, Pose),
  taken: (Vehicle, Pose),
  next: Game,
) {
  require game.after_parking(harmless.0, harmless.1) is some(spared)
    and every other: Vehicle { not is_shut_out_between(game, spared, other) }
  require game.after_parking(taken.0, taken.1) is some(found) and identical(found, next)
  claim next.score(game.turn) == game.score(game.turn)

  prove game.position.leaves_room(harmless.0, harmless.1)
  prove game.position.can_spare_all(game.turn)
  prove every own: Vehicle {
    if owner_of(own) == game.turn { next.earnings[own] == game.earnings[own] }
  }
}

// A parking never lowers a score, whether it was forced or not.
pub proof fn parking_costs_nobody(game: Game, vehicle: Vehicle, pose: Pose, next: Game) {
  require game.after_parking(vehicle, pose) is some(found) and identical(found, next)
  claim every player: Player { next.score(player) >= game.score(player) }

  // The prover is slow to find this by itself.
  prove every other: Vehicle { next.earnings[other] >= game.earnings[other] }
}

fn Game.after_maneuver(self, vehicle: Vehicle, maneuver: Maneuver) -> Game? {
  claim (result is not none)
    == (@phase == :racing and owner_of(vehicle) == @turn and @position.allows(vehicle, maneuver))

  // The vehicle takes a legal path from where it was to where it is, and nothing else moves.
  claim if result is some(next) {
    next.last_drive is some(drive)
      and @position.layout.is_way_on(vehicle, drive.route, drive.in_reverse)
      and is_moved(
        @position.layout,
        next.position.layout,
        vehicle,
        place_after(drive.route, drive.in_reverse),
      )
  }

  // That path is the maneuver that was asked for.
  claim if result is some(next) and @position.layout.places[vehicle] is :parked(pose) {
    next.last_drive
      == Drive { vehicle, route: maneuver.route(pose), in_reverse: maneuver.in_reverse }
  }

  // Going ashore earns this round's fare for each square, and nothing else earns anything.
  claim if result is some(next) {
    every other: Vehicle {
      next.earnings[other]
        == if other == vehicle and next.position.layout.places[vehicle] == :ashore {
          fare_after(@race_turns) * length_of(vehicle)
        } else {
          @earnings[other]
        }
    }
  }

  // A rival who has a legal maneuver is never skipped.
  claim if result is some(next) and next.position.can_maneuver(@turn.rival()) {
    next.phase == :racing and next.turn == @turn.rival()
  }

  claim if result is some(next) {
    next.position.is_same_ferry(@position) and work_left(next.position) < work_left(@position)
  }

  // A maneuver takes one turn, and the next is the rival's.
  claim if result is some(next) { next.is_due_to(@turn.rival(), @race_turns + 1) }

  // A detour costs its driver one of theirs, and nothing else costs anyone any.
  claim if result is some(next) and next.last_drive is some(drive) {
    every player: Player {
      is_spent = player == @turn and @position.distances.is_detour(drive.route)
      next.position.detours_left(player)
        == @position.detours_left(player) - if is_spent { 1 } else { 0 }
    }
  }

  if @phase != :racing or owner_of(vehicle) != @turn { return none }
  if not @position.allows(vehicle, maneuver) { return none }
  route = maneuver.route(try @position.layout.pose_of(vehicle))

  var position = @position, earnings = @earnings
  position.layout.drive(vehicle, route, maneuver.in_reverse)
  if position.distances.is_detour(route) { position.detours[Int(@turn)] -= 1 }
  if goes_ashore(route) { earnings[vehicle] = @fare() * length_of(vehicle) }

  last_drive = Drive { vehicle, route, in_reverse: maneuver.in_reverse }
  race_on(position, @turn.rival(), @race_turns + 1, earnings, last_drive)
}

// Gives the turn to the player who's due, or skips them if they can't move.
fn race_on(
  position: Position,
  due: Player,
  race_turns: Size,
  earnings: [Int; vehicle_count],
  last_drive: Drive,
) -> Game {
  proved require every vehicle: Vehicle { not position.is_waiting(vehicle) }
  proved require every vehicle: Vehicle {
    if position.layout.places[vehicle] is :parked(_) { earnings[vehicle] == 0 }
  }

  proved require every vehicle: Vehicle { 0 <= earnings[vehicle] <= top_fare * length_of(vehicle) }
  proved require every player: Player { 0 <= position.detours_left(player) <= detours_each }
  claim result.is_due_to(due, race_turns)

  if position.can_maneuver(due) {
    Game { position, phase: :racing, turn: due, race_turns, earnings, last_drive }
  } else if position.can_maneuver(due.rival()) {
    Game {
      position,
      phase: :racing,
      turn: due.rival(),
      race_turns: race_turns + 1,
      earnings,
      last_drive,
    }
  } else {
    Game { position, phase: :over, turn: due, race_turns, earnings, last_drive }
  }
}
