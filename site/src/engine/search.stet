// Searches the race by alpha-beta, a turn deeper each time, until it has seen to the end or used up
// its effort. Where it stops short, it plays the rest out greedily.
import ../rules/fleet { Player, Vehicle }
import ../rules/game { Game, Move }
import ./chart { Chart }
import ./jam { Jam, Step, are_all_steps, sign }
import ./race_bounds { haul, haul_is_the_limit }
import ./race_model { Race, leads_agree }

part proofs/search

// If it's exact, `red_lead` is how the game ends when both players do their best.
pub data Outlook { best: Move, red_lead: Int, turns_ahead: Int, is_exact: Bool }

// `effort` counts down for each position that's looked at.
type Search { effort: Int, has_guessed: Bool = false }

const beyond_any_lead = 9999

// Neither player can be made to do worse than the outlook's lead, and its move keeps that lead.
spec fn is_best_play(chart: Chart, game: Game, outlook: Outlook) -> Bool {
  race = Jam(chart, game).race()
  lead = outlook.red_lead * sign(game.turn)
  race.is_sure_of(chart, game.turn, lead, outlook.turns_ahead)
    and race.is_sure_of(chart, game.turn.rival(), -lead, outlook.turns_ahead)
    and any step: Step {
      race.allows(chart, step.vehicle, step.link)
        and outlook.best == move_for(chart, game, step)
        and keeps(chart, race, step, game.turn, lead, outlook.turns_ahead)
    }
}

// After this step, the player is sure of this lead.
spec fn keeps(chart: Chart, race: Race, step: Step, player: Player, lead: Int, depth: Int) -> Bool {
  race.after(chart, step.vehicle, step.link).is_sure_of(chart, player, lead, depth - 1)
}

// No line so far was guessed at, or cut short for lack of effort.
spec fn Search.is_sound(self, depth: Int) -> Bool {
  not @has_guessed and (@effort > 0 or depth <= 1)
}

// Returns none unless the game is in the race. However little the effort, it looks one turn ahead.
pub fn search(chart: Chart, game: Game, effort: Int) -> Outlook? {
  claim (result is none) == (game.phase != :racing)
  claim if result is some(outlook) and outlook.is_exact { is_best_play(chart, game, outlook) }

  if game.phase != :racing { return none }
  jam = Jam(chart, game)
  var steps = jam.steps(chart).sorted_by(step => -step.urge)
  var state = Search { effort }
  var outlook: Outlook? = none

  for depth in 1..100 {
    invariant are_all_steps(chart, jam.race(), steps)

    state.has_guessed = false
    (best, lead) = state.best_of(chart, jam, steps, depth, -beyond_any_lead, beyond_any_lead)
    if state.effort <= 0 and depth > 1 { break }

    outlook = Outlook {
      best: move_for(chart, game, steps[best]),
      red_lead: lead * sign(game.turn),
      turns_ahead: depth,
      is_exact: not state.has_guessed,
    }

    if not state.has_guessed {
      // The lead is inside the widest window, so it's the true one and not a bound.
      proof no_lead_is_beyond(chart, jam.race(), game.turn, lead, depth)
      proof no_lead_is_beyond(chart, jam.race(), game.turn.rival(), -lead, depth)
      break
    }

    // Trying the best move first lets the next search skip the most.
    step = steps.remove(best)
    steps.insert(0, step)
  }

  outlook
}

// The position of the best step, and the lead that it gives the player who makes it. A lead outside
// `floor..ceiling` is only a bound.
fn Search.best_of(
  edit self,
  chart: Chart,
  jam: Jam,
  steps: [Step],
  depth: Int,
  floor: Int,
  ceiling: Int,
) -> (Size, Int) {
  proved require depth >= 1 and -beyond_any_lead <= floor < ceiling <= beyond_any_lead
  proved require are_all_steps(chart, jam.race(), steps)
  claim @effort <= old @effort and (@has_guessed or not old @has_guessed)
  claim if @is_sound(depth) and result.1 > floor {
    result.0 < steps.size
      and keeps(chart, jam.race(), steps[result.0], jam.turn, result.1, depth)
      and jam.race().is_sure_of(chart, jam.turn, result.1, depth)
  }

  claim if @is_sound(depth) and result.1 < ceiling and not steps.is_empty() {
    jam.race().is_sure_of(chart, jam.turn.rival(), -result.1, depth)
  }

  var best: Size = 0, best_lead = -beyond_any_lead
  for index, step in steps {
    invariant if @is_sound(depth) and best_lead > floor {
      best < index and keeps(chart, jam.race(), steps[best], jam.turn, best_lead, depth)
    }

    invariant if @is_sound(depth) {
      every tried in steps[..index] {
        keeps(chart, jam.race(), tried, jam.turn.rival(), -best_lead, depth)
      }
    }

    var next = jam
    next.make(chart, step)
    lead = @lead_for(jam.turn, chart, edit next, depth - 1, max(floor, best_lead), ceiling)
    if lead > best_lead { (best, best_lead) = (index, lead) }
    if best_lead >= ceiling or (@effort <= 0 and depth > 1) { break }
  }

  prove if @is_sound(depth) and best_lead > floor {
    jam.race().is_sure_of(chart, jam.turn, best_lead, depth)
  } by {
    one_step_is_enough(chart, jam.race(), steps[best], best_lead, depth)
  }

  prove if @is_sound(depth) and best_lead < ceiling and not steps.is_empty() {
    jam.race().is_sure_of(chart, jam.turn.rival(), -best_lead, depth)
  } by {
    no_step_escapes(chart, jam.race(), steps, -best_lead, depth)
  }

  (best, best_lead)
}

fn Search.lead_for(
  edit self,
  player: Player,
  chart: Chart,
  edit jam: Jam,
  depth: Int,
  floor: Int,
  ceiling: Int,
) -> Int {
  proved require depth >= 0 and -beyond_any_lead <= floor < ceiling <= beyond_any_lead
  claim @effort <= old @effort and (@has_guessed or not old @has_guessed)
  claim if @is_sound(depth) and result > floor {
    (old jam).race().is_sure_of(chart, player, result, depth)
  }

  claim if @is_sound(depth) and result < ceiling {
    (old jam).race().is_sure_of(chart, player.rival(), -result, depth)
  }

  @effort -= 1
  lead = jam.red_lead * sign(player)

  // These end the lines in which a player dawdles, which would otherwise be most of an endgame.
  if lead + jam.most_to_earn(player) <= floor {
    proof haul_is_the_limit(chart, jam.race(), player, -floor, depth)
    return floor
  }

  if lead - jam.most_to_earn(player.rival()) >= ceiling {
    proof haul_is_the_limit(chart, jam.race(), player.rival(), ceiling, depth)
    return ceiling
  }

  proof missed_turn_changes_nothing(chart, jam.race())
  var steps = jam.next_steps(chart)
  if steps.is_empty() { return lead }
  if depth == 0 {
    @has_guessed = true
    return jam.play_out(chart) * sign(player)
  }

  steps.sort_by(step => -step.urge)
  if jam.turn == player { return @best_of(chart, jam, steps, depth, floor, ceiling).1 }
  -@best_of(chart, jam, steps, depth, -ceiling, -floor).1
}

pub fn move_for(chart: Chart, game: Game, step: Step) -> Move {
  parked = game.position.layout.pose_of(step.vehicle) else panic("it isn't on the deck")
  link = chart.spots[chart.number_of(parked)].links[step.link]
  :drive(step.vehicle, link.maneuver_from(parked))
}
