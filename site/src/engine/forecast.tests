import ../rules/deck { Deck }
import ../rules/fleet { name_of }
import ../rules/maneuver { goes_ashore, is_legal_maneuver }
import ../rules/road { Road, end_of }
import ../rules/samples { full_load, played, random_game }

test "the forecast for a full deck" {
  escapes = forecast(Chart(:puffin), played(full_load()).position.layout)
  expect escapes.map(escape => escape.legs.size) == [1, 1, 1, 1, 1, 1, 1, 1, 1, 1]
  expect escapes[3].blockers == [] and escapes[8].blockers == []
  expect escapes[0].blockers.map(name_of) == ["Blue car 4"]
  expect escapes[4].blockers.map(name_of) == ["Red car 4", "Blue car 5"]

  expect escapes[5].blockers.map(name_of) == ["Red trailer 1", "Blue car 4"]
}

test "an escape leads from the vehicle to the shore, and can be driven unless it's blocked" {
  ferry = each(Deck.puffin, Deck.selkie, Deck.fulmar)
  chart = Chart(ferry)
  for game in random_game(ferry, each(0..2)) {
    layout = game.position.layout
    for escape in forecast(chart, layout) {
      var place = layout.pose_of(escape.vehicle) else panic("it isn't on the deck")
      for leg in escape.legs {
        expect leg[0].aligned() == place.aligned()
        expect is_legal_maneuver(Road { deck: ferry, ramp: ferry.exit_ramp() }, leg)
        place = end_of(leg)
      }

      expect goes_ashore(escape.legs[escape.legs.size - 1])
      expect escape.blockers.is_empty()
        == escape.legs.all(leg => layout.road_out(escape.vehicle).allows(leg))
    }
  }
}

test "a vehicle that could drive straight ashore is never said to be blocked" {
  chart = Chart(:puffin)
  for game in random_game(:puffin, each(0..3)) {
    for escape in forecast(chart, game.position.layout) {
      parked = game.position.layout.pose_of(escape.vehicle) else panic("it isn't on the deck")
      can_leave =
        game.position.maneuvers_of(escape.vehicle).any(it => goes_ashore(it.route(parked)))
      expect can_leave == (escape.legs.size == 1 and escape.blockers.is_empty())
    }
  }
}
