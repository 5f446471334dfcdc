import ../rules/deck { Deck }
import ../rules/samples { full_load, played, random_game }
import ../words { place_name }

test "every place that a vehicle can reach can be pointed at" {
  choices = parking_choices(played(full_load()[..4]), each(0, 1, 4))
  for choice in choices {
    found = parking_at(choices, choice.square, choice.end().heading.is_lengthwise())
    expect found?.end().aligned() == choice.end().aligned()
  }
}

test "on any deck, each place is found by pointing at a free square" {
  for game in random_game(each(Deck.puffin, Deck.selkie, Deck.fulmar), each(0..2)) {
    if game.phase != :loading { break }
    for vehicle in movable_vehicles(game) {
      choices = choices_for(game, vehicle)
      for choice in choices {
        expect pointable_squares(game).has(choice.square)
        expect game.position.layout.vehicle_on(choice.square) is none
        found = parking_at(choices, choice.square, choice.end().heading.is_lengthwise())
        expect found?.end().aligned() == choice.end().aligned()
      }
    }
  }
}

test "a vehicle is nudged or turned to fit the square that's pointed at" {
  choices = parking_choices(played(full_load()[..4]), 1)
  expect parking_at(choices, Square { x: 0, y: 2 }, true).map(it => place_name(it.end())) == "A3–C3"
  expect parking_at(choices, Square { x: 7, y: 4 }, false).map(it => place_name(it.end()))
    == "F5–H5"
  expect parking_at(choices, Square { x: 7, y: 0 }, true) is none
}
