// Joins up the delays that a vehicle spent behind the same blockers, on the same route.
import ../rules/fleet { Vehicle }
import ../rules/history { History }
import ./delays { Delay }

// A run of one vehicle's delays, in consecutive rounds, behind the same vehicles and on the same
// route.
pub type Wait { pub readonly delays: List<Delay> }
  claim not @delays.is_empty()
  claim every i, delay in @delays {
    delay.escape.vehicle == @delays[0].escape.vehicle
      and delay.turn.round() == @delays[0].turn.round() + i
      and delay.escape.blockers == @delays[0].escape.blockers
      and delay.escape.squares == @delays[0].escape.squares
  }
  // The page shows the first round's route and blockers. In every round, those are just the other
  // vehicles that stand on that route.
  claim every delay in @delays {
    shown = @delays[0].escape
    every other: Vehicle {
      shown.blockers.has(other)
        == (other != shown.vehicle
          and any square in shown.squares { delay.escape.layout.places[other].covers(square) })
    }
  }

// Tells a wait from the others in its game, by whose it is and the rounds that it covers.
pub data WaitId { vehicle: Vehicle, first_round: Int, last_round: Int }

pub fn WaitId.covers(self, vehicle: Vehicle, round: Int) -> Bool {
  vehicle == @vehicle and @first_round <= round <= @last_round
}

pub fn Wait.new(delay: Delay) -> Wait { Wait { delays: [delay] } }

pub fn Wait.first(self) -> read Delay { @delays[0] }

pub fn Wait.last(self) -> read Delay { @delays[@delays.size - 1] }

pub fn Wait.vehicle(self) -> Vehicle { @first().escape.vehicle }

pub fn Wait.first_round(self) -> Int { @first().turn.round() }

pub fn Wait.last_round(self) -> Int { @last().turn.round() }

pub fn Wait.id(self) -> WaitId {
  WaitId { vehicle: @vehicle(), first_round: @first_round(), last_round: @last_round() }
}

// The blockers that didn't stay where the first round has them.
pub fn Wait.moved_blockers(self, history: History) -> List<Vehicle> {
  meanwhile = history.moves[@first().turn.moment..@last().turn.moment]
  @first().escape.blockers.filter(blocker => meanwhile.any(move => move.vehicle() == blocker))
}

fn Wait.goes_on_with(self, delay: Delay) -> Bool {
  delay.escape.vehicle == @vehicle()
    and delay.turn.round() == @last_round() + 1
    and delay.escape.blockers == @first().escape.blockers
    and delay.escape.squares == @first().escape.squares
}

// The waits come vehicle by vehicle, and each vehicle's in order of time.
pub fn waits_in(delays: [Delay]) -> List<Wait> {
  // Every delay is in exactly one wait.
  claim is_permutation(result.flat_map(wait => wait.delays), delays)

  // No wait covers a round in which its vehicle wasn't held up.
  claim every wait in result {
    every round in wait.first_round()..=wait.last_round() {
      any delay in delays {
        delay.escape.vehicle == wait.vehicle() and delay.turn.round() == round
      }
    }
  }

  // No wait could have been joined to the one before it.
  claim every i in 1..result.size { not result[i - 1].goes_on_with(result[i].first()) }

  var waits = List<Wait>()
  in_rows = delays.sorted_by(it => it.id())
  for done, delay in in_rows {
    invariant identical(waits.flat_map(wait => wait.delays), in_rows[..done])

    if waits.last() is some(wait) and wait.goes_on_with(delay) {
      // Adding to the last wait adds to the end of all the waits' delays.
      spec earlier = waits[..waits.size - 1]
      spec run = wait.delays
      prove identical(earlier.flat_map(it => it.delays) + run, in_rows[..done])
      waits[waits.size - 1].delays.push(delay)
      prove identical(
        waits.flat_map(it => it.delays),
        earlier.flat_map(it => it.delays) + run + [delay],
      )
    } else {
      waits.push(Wait(delay))
    }
  }

  waits
}
