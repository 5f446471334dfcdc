// What a vehicle earns. A fare is paid for each square of its length.
import ./fleet { Player, Vehicle, length_of, owner_of }

pub const top_fare = 20

// A round is two turns, counting any that were skipped.
pub fn round_after(turns_gone: Size) -> Int {
  claim 2 * (result - 1) <= turns_gone < 2 * result

  turns_gone / 2 + 1
}

pub fn fare_after(turns_gone: Size) -> Int {
  claim 1 <= result <= top_fare
  claim result == max(top_fare + 1 - round_after(turns_gone), 1)

  max(top_fare - turns_gone / 2, 1)
}

// An earlier round always pays more, until the fare is down to 1.
pub proof fn earlier_pays_more(earlier: Size, later: Size) {
  require round_after(earlier) < round_after(later)
  claim fare_after(earlier) > fare_after(later) or fare_after(earlier) == 1
  claim fare_after(earlier) >= fare_after(later)
}

// A vehicle that's shut out is paid as if it had been first ashore, unless its owner shut it out
// when they didn't have to.
pub fn refund(vehicle: Vehicle, shut_out_by: Player, is_forced: Bool) -> Int {
  if owner_of(vehicle) == shut_out_by and not is_forced { 0 } else { top_fare * length_of(vehicle) }
}

expect fare_after(0) == 20 and fare_after(1) == 20 and fare_after(2) == 19 and fare_after(99) == 1
