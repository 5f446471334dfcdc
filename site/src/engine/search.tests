import ../rules/deck { Deck }
import ../rules/samples { full_load, legal_moves, played, random_game }

// Tries every line of play by the rules alone. It gives up with none after `budget` positions.
fn perfect_red_lead(game: Game, edit budget: Int) -> Int? {
  if game.phase == :over { return game.score(:red) - game.score(:blue) }
  budget -= 1
  if budget < 0 { return none }

  var leads = List<Int>()
  for move in legal_moves(game) {
    leads.push(try perfect_red_lead(try game.after(move), edit budget))
  }

  if game.turn == :red { leads.max() } else { leads.min() }
}

// Works back from the end of a random game for as long as every line can be tried, and returns the
// number of positions that it compared.
fn compare_endgames(ferry: Deck, seed: Int) -> Int {
  chart = Chart(ferry)
  var compared = 0
  for game in reverse random_game(ferry, seed).filter(moment => moment.phase == :racing) {
    var budget = 2000
    expected = perfect_red_lead(game, edit budget) else break
    outlook = search(chart, game, 100_000) else panic("no outlook")
    expect outlook.is_exact and outlook.red_lead == expected

    budget = 2000
    expect game.after(outlook.best) is some(next)
      and perfect_red_lead(next, edit budget) == expected
    compared += 1
  }

  compared
}

test "an exact outlook agrees with trying every line by the rules" {
  set_time_limit(2m)
  ferry = each(Deck.puffin, Deck.selkie, Deck.fulmar)
  expect compare_endgames(ferry, 1) >= 3
  expect [2, 3, 4, 5].sum(seed => compare_endgames(ferry, seed)) >= 12
}

test "a search with no effort to spare still finds a legal move, and says that it's a guess" {
  game = played(full_load())
  outlook = search(Chart(:puffin), game, 0) else panic("no outlook")
  expect game.after(outlook.best) is not none
  expect outlook.turns_ahead == 1 and not outlook.is_exact
}
