import ./fleet { all_vehicles }
import ./poses { pose }
import ./samples {
  careless_loading, full_load, legal_moves, newly_shut_out, played, random_game, wall,
  written_moves,
}

const straight_on = Maneuver { steer: :straight }

test "the players load in turn, and whoever parks last starts the race" {
  expect played(full_load()[..1]).turn == :blue and played(full_load()[..9]).phase == :loading
  game = played(full_load())
  expect (game.phase, game.turn, game.round(), game.fare()) == (:racing, :blue, 1, 20)
}

test "a move is refused out of turn, twice, out of reach or in the wrong half" {
  game = played(full_load()[..2])
  expect game.after(:park(4, pose(7, 3, :east, 2))) is not none
  expect game.after(:park(9, pose(7, 3, :east, 2))) is none
  expect game.after(:park(3, pose(7, 3, :east, 2))) is none
  expect game.after(:park(4, pose(5, 1, :east, 2))) is none
  expect game.after(:park(4, pose(7, 3, :east, 3))) is none
  expect game.after(:park(4, pose(0, 3, :east, 2))) is none
  expect game.after(:drive(3, straight_on)) is none
}

test "an exit pays the round's fare for each square" {
  trailer_off = Maneuver { steer: :left }
  game = played(
    full_load() + [
      :drive(8, straight_on),
      :drive(3, straight_on),
      :drive(9, Maneuver { in_reverse: true, steer: :right, after: 2 }),
      :drive(0, trailer_off),
    ]
  )

  expect game.earnings == [19 * 4, 0, 0, 20 * 2, 0, 0, 0, 0, 20 * 2, 19 * 2]
  expect (game.score(:red), game.score(:blue), game.winner()) == (116, 78, none)
}

test "each player has two detours" {
  back = Maneuver { in_reverse: true, steer: :straight }
  game = played(
    full_load() + [:drive(7, back), :drive(3, straight_on), :drive(5, back), :drive(0, back)]
  )
  expect game.position.detours == [1, 0]
  expect game.after(:drive(7, back)) is none
  expect game.after(:drive(7, straight_on)) is not none
}

test "shutting vehicles out pays the rival for theirs, and nothing for your own" {
  game = played([
    :park(3, pose(1, 1, :east, 2)),
    :park(8, pose(1, 2, :east, 2)),
    :park(4, pose(0, 4, :south, 2)),
  ])

  expect game.earnings == [0, 0, 0, 0, 0, 80, 60, 60, 0, 40]
  expect game.position.layout.places.count(place => place == :shut_out) == 7
  expect (game.phase, game.turn) == (:racing, :red)
}

test "a player who can't move is skipped, and the fare still falls" {
  game = played([
    :park(3, pose(1, 1, :east, 2)),
    :park(8, pose(1, 2, :east, 2)),
    :park(4, pose(0, 4, :south, 2)),
    :drive(3, straight_on),
    :drive(8, Maneuver { before: 4, steer: :left, after: 2 }),
    :drive(3, Maneuver { before: 3, steer: :left, after: 1 }),
  ])

  expect (game.phase, game.turn, game.round(), game.fare()) == (:racing, :red, 3, 18)
}

test "random games end, and a player is only skipped when no move is listed for them" {
  moments = random_game(each(Deck.puffin, Deck.selkie, Deck.fulmar), each(0..3))
  for i in 1..moments.size {
    (before, after) = (moments[i - 1], moments[i])
    expect legal_moves(after).is_empty() == (after.phase == :over)
    if before.phase == :racing and after.turn == before.turn {
      expect before.turn.rival().fleet().all(it => after.position.maneuvers_of(it).is_empty())
    }
  }
}

test "while loading, a vehicle waits for just as long as it has somewhere to park" {
  for game in random_game(each(Deck.puffin, Deck.selkie, Deck.fulmar), each(0..4)) {
    if game.phase != :loading { break }
    for vehicle in all_vehicles {
      place = game.position.layout.places[vehicle]
      if place is :waiting | :shut_out {
        expect game.position.can_park(vehicle) == (place == :waiting)
      }
    }
  }
}

test "every parking on a crowded deck pays by whether the player had a way to shut nothing out" {
  set_time_limit(2m)
  ferry = each(Deck.puffin, Deck.selkie, Deck.fulmar)
  var seen = Set<Bool>()
  for game in List.filled_by(12, seed => careless_loading(ferry, seed)).flat_map(it => it.moments) {
    // Trying every parking on an open deck would take minutes.
    moves = legal_moves(game)
    if game.phase != :loading or moves.size > 60 { continue }
    outcomes = moves.map(move => game.after(move) else panic("an illegal move"))
    is_forced = outcomes.all(next => not newly_shut_out(game, next).is_empty())

    for next in outcomes {
      var expected = copy game.earnings
      for vehicle in newly_shut_out(game, next) {
        if owner_of(vehicle) == game.turn { seen.add(is_forced) }
        if is_forced or owner_of(vehicle) != game.turn {
          expected[vehicle] = 20 * length_of(vehicle)
        }
      }

      expect next.earnings == expected
    }
  }

  expect seen.has(true) and seen.has(false)
}

test "however a walled-in player parks, they're paid for the three vehicles that it costs them" {
  game = played(written_moves(wall))
  expect game.turn == :blue and not game.position.layout.places.has(:shut_out)

  replies = legal_moves(game).map(move => game.after(move) else panic("an illegal move"))
  expect replies.map(next => next.score(:red)).min() == 120

  // Blue gets its trailer, a van or a car aboard.
  expect Set.of(replies.map(next => next.score(:blue))) == Set.of([160, 180, 200])
}
