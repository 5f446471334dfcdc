import ../rules/deck { Deck, deck_squares, is_aboard }
import ../rules/distances { Distances, all_places }
import ../rules/geometry { Square }
import ../rules/maneuver { goes_ashore, maneuvers_on }
import ../rules/poses { pose }
import ../rules/road { Road, end_of, squares_of }
import ../rules/samples { legal_moves, random_game, random_history }
import ./mask { mask_of }
import ./search { move_for }

test "the chart counts the maneuvers that a vehicle needs on an empty deck" {
  chart = Chart(:puffin)
  places = [
    pose(5, 3, :south, 2), pose(2, 4, :east, 3), pose(1, 4, :south, 3), pose(7, 0, :east, 4),
  ]
  expect places.map(place => chart.spots[chart.number_of(place)].maneuvers_to_go) == [1, 1, 2, 2]
}

test "from every place, facing either way, the chart has just the rules' maneuvers" {
  ferry = each(Deck.puffin, Deck.selkie, Deck.fulmar)
  (chart, distances) = (Chart(ferry), Distances(ferry))
  for place in all_places(ferry) {
    spot = chart.spots[chart.number_of(place)]
    expect squares_in(spot.mask) == Set.of(place.squares())
    expect Set.of(spot.links.map(link => link.maneuver_from(place)))
      == Set.of(maneuvers_on(Road { deck: ferry, ramp: ferry.exit_ramp() }, place))

    for link in spot.links {
      route = link.maneuver_from(place).route(place)
      crossed = squares_of(route).filter(square => is_aboard(square) and not place.covers(square))
      expect squares_in(link.needs) == Set.of(crossed)
      expect link.is_detour == distances.is_detour(route)
      expect link.to.map(to => chart.spots[to].pose)
        == if goes_ashore(route) { none } else { end_of(route).aligned() }
    }
  }
}

fn squares_in(mask: Mask) -> Set<Square> {
  Set.of(deck_squares().filter(square => mask.meets(mask_of([square]))))
}

test "a jam has the same moves as the rules, and they lead to the same positions" {
  set_time_limit(2m)
  ferry = each(Deck.puffin, Deck.selkie, Deck.fulmar)
  chart = Chart(ferry)
  var gridlock_seed = 0
  while not random_history(ferry, gridlock_seed).latest().is_gridlocked() { gridlock_seed += 1 }
  games = List.filled_by(20, seed => random_game(ferry, seed)) + [random_game(ferry, gridlock_seed)]
  expect games.any(moments => moments.any(game => game.phase == :racing and game.fare() == 1))

  for game in games.flat_map(moments => moments.filter(moment => moment.phase == :racing)) {
    steps = Jam(chart, game).steps(chart)
    expect Set.of(steps.map(step => move_for(chart, game, step))) == Set.of(legal_moves(game))

    for step in steps {
      var jam = Jam(chart, game)
      jam.make(chart, step)
      next = game.after(move_for(chart, game, step)) else panic("the rules refused it")
      expect jam.next_steps(chart).is_empty() == (next.phase == :over)
      expect jam.red_lead == next.score(:red) - next.score(:blue)
      if next.phase == :racing { expect jam == Jam(chart, next) }
    }
  }
}
