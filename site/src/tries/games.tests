import ../rules/samples { game_t, legal_moves, written_moves }

fn finished() -> Games { Games(History.replayed(:puffin, written_moves(game_t))) }

test "a seventh try is refused, and a new one takes the lowest slot that's free" {
  var games = finished()
  for count in 0..6 {
    expect games.start_try(count, none) and games.shown == count
    games.go_to(none)
  }

  expect not games.start_try(9, none) and games.shown is none
  games.delete(4)
  games.delete(2)
  expect games.start_try(9, none)
  expect games.tries.map(trial => trial?.start) == [0, 1, 9, 3, none, 5]
}

test "a saved try is replayed up to the first move that the rules refuse" {
  moves = written_moves(game_t)
  games = Games.restored(
    finished().real,
    [
      SavedTry { slot: 0, start: 2, vehicle: 0, moves: moves[..4] + moves[5..] },
      SavedTry { slot: 3, start: 2, vehicle: 0, moves: moves[..1] + moves[2..] },
      SavedTry { slot: 5, start: 2, vehicle: 10, moves },
      SavedTry { slot: 6, start: 2, vehicle: none, moves },
    ],
    3,
  )

  expect games.real.moves == moves and games.shown == 3
  expect games.saved_tries() == [
    SavedTry { slot: 0, start: 2, vehicle: 0, moves: moves[..4] },
    SavedTry { slot: 3, start: 1, vehicle: none, moves: moves[..1] },
    SavedTry { slot: 5, start: 2, vehicle: none, moves },
  ]
}

test "the real game is shown if the saved try isn't there, or the game isn't finished" {
  moves = written_moves(game_t)
  saved = [SavedTry { slot: 0, start: 2, vehicle: none, moves }]
  expect Games.restored(finished().real, saved, each(-1, 1, 6)).shown is none

  cut_short = Games.restored(History.replayed(:puffin, moves[..15]), saved, 0)
  expect cut_short.shown is none and not cut_short.has_tries()
}

type Step = start(u8) | play(u8) | finish | undo | go_to(Slot?) | delete(Slot)
type Steps = List<Step> where it.size <= 24

// The model keeps the real game's moves under none.
test "each step changes just the game that it's meant for" (steps: Steps) {
  set_time_limit(2m)
  var games = finished(), model = Map<Slot?, List<Move>>(), shown: Slot? = none
  real_moves = copy games.real.moves
  model[none] = real_moves
  for step in [Step.start(3), :finish] + steps {
    is_over = games.history().latest().phase == :over
    match step {
      :start(number) => if is_over {
        count = Int(number) % model[shown].size
        expect games.start_try(count, none) == (model.size < 7)
        if model.size == 7 { continue }
        expect not model.has(games.shown)
        model[games.shown] = model[shown][..count]
        shown = games.shown
      }
      :play(number) => if is_over {
        expect not games.play(real_moves[Int(number) % real_moves.size])
      } else {
        moves = legal_moves(games.history().latest())
        expect games.play(moves[Int(number) % moves.size])
        model[shown].push(moves[Int(number) % moves.size])
      }
      :finish => while games.history().latest().phase != :over {
        move = legal_moves(games.history().latest())[0]
        expect games.play(move)
        model[shown].push(move)
      }
      :undo => if games.fixed_moves() < model[shown].size {
        expect shown is not none or model.size == 1
        _ = model[shown].pop()
        games.rewind(model[shown].size)
      }
      :go_to(slot) => {
        games.go_to(slot)
        shown = if model.has(slot) { slot } else { none }
      }
      :delete(slot) => {
        games.delete(slot)
        _ = model.swap_remove(slot)
        if shown == slot { shown = none }
      }
    }

    expect games.shown == shown and games.real.moves == model[none]
    for slot in 0..max_tries { expect games.tries[slot]?.history.moves == model.get(slot) }
  }

  again = Games.restored(games.real, games.saved_tries(), games.shown)
  expect again.shown == shown and again.saved_tries() == games.saved_tries()
}
