import ../rules/deck { Deck }
import ../rules/poses { pose }
import ../rules/samples { legal_moves, random_game }
import ./search { move_for }

test "the chart counts the maneuvers that a vehicle needs on an empty deck" {
  chart = Chart(:puffin)
  places = [
    pose(5, 3, :south, 2), pose(2, 4, :east, 3), pose(1, 4, :south, 3), pose(7, 0, :east, 4),
  ]
  expect places.map(place => chart.spots[chart.number_of(place)].maneuvers_to_go) == [1, 1, 2, 2]
}

test "a jam has the same moves as the rules, and they lead to the same positions" {
  ferry = each(Deck.puffin, Deck.selkie, Deck.fulmar)
  chart = Chart(ferry)
  for game in random_game(ferry, each(0..2)).filter(moment => moment.phase == :racing) {
    steps = Jam(chart, game).steps(chart)
    expect Set.of(steps.map(step => move_for(chart, game, step))) == Set.of(legal_moves(game))

    for step in steps {
      var jam = Jam(chart, game)
      jam.make(chart, step)
      next = game.after(move_for(chart, game, step)) else panic("the rules refused it")
      expect jam.next_steps(chart).is_empty() == (next.phase == :over)
      expect jam.red_lead == next.score(:red) - next.score(:blue)
      if next.phase == :racing { expect jam == Jam(chart, next) }
    }
  }
}
