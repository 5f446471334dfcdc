// How the page names a try, and a move that's compared.
import ../words { place_name, short_name }
import ./comparison { Stop }
import ./games { Slot }

pub fn game_name(shown: Slot?) -> Text {
  if shown is some(slot) { "Try {slot + 1}" } else { "Real game" }
}

pub fn stop_name(stop: Stop) -> Text {
  "{short_name(stop.vehicle)} {stop.place.map(place_name) else "ashore"}"
}
