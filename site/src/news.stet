// Puts a move into words, given the game before and after it.
import ./rules/fleet { Player, name_of }
import ./rules/game { Game, shut_out_between }
import ./rules/road { end_of }
import ./words { listed, place_name }

pub fn describe_move(before: Game, after: Game) -> Text {
  drive = after.last_drive else return ""
  name = name_of(drive.vehicle)
  if after.position.layout.places[drive.vehicle] == :ashore {
    return "{name} went ashore for {after.earnings[drive.vehicle]}."
  }

  place = place_name(end_of(drive.route))
  if before.phase == :loading { return "{name} parked at {place}." }
  if after.position.detours != before.position.detours { return "{name} took a detour to {place}." }
  "{name} {if drive.in_reverse { "reversed" } else { "drove" }} to {place}."
}

// What else came of the move, if it's something that a player could miss.
pub fn notices(before: Game, after: Game) -> List<Text> {
  var found = List<Text>()
  if describe_shut_out(before, after) is some(outcome) {
    found.push("{before.turn.title} shut out {outcome}")
  }

  if before.phase == :loading and after.phase == :racing {
    found.push("The ramp is opening. {before.turn.title} was last on, and so is due to move first.")
  }

  // A player whose fleet has all gone doesn't need telling.
  skipped = after.turn.rival()
  turns_taken = if before.phase == :racing { 1 } else { 0 }
  is_aboard = skipped.fleet().any(vehicle => after.position.layout.pose_of(vehicle) is not none)
  if after.race_turns > before.race_turns + turns_taken and is_aboard {
    found.push("{skipped.title} has no legal move, and misses a turn.")
  }

  found
}

// The end of a sentence that says who a parking shuts out, and what that pays each side.
pub fn describe_shut_out(before: Game, after: Game) -> Text? {
  losers = shut_out_between(before, after)
  if losers.is_empty() { return none }
  payments = Player.all.filter_map(player => {
    refunds = after.score(player) - before.score(player)
    if refunds > 0 { "{player.title} {refunds}" } else { none }
  })

  names = if losers.size > 3 { "{losers.size} vehicles" } else { listed(losers.map(name_of)) }
  if payments.is_empty() { "{names}." } else { "{names}, which pays {listed(payments)}." }
}
