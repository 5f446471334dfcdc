// Searches the race by alpha-beta, a turn deeper each time, until it has seen to the end or used up
// its effort. Where it stops short, it plays the rest out greedily.
import ../rules/fleet { Player }
import ../rules/game { Game, Move }
import ./chart { Chart }
import ./jam { Jam, Step, sign }

// If it's exact, `red_lead` is how the game ends when both players do their best.
pub data Outlook { best: Move, red_lead: Int, turns_ahead: Int, is_exact: Bool }

// `effort` counts down for each position that's looked at.
type Search { effort: Int, has_guessed: Bool = false }

const beyond_any_lead = 9999

// Returns none unless the game is in the race. However little the effort, it looks one turn ahead.
pub fn search(chart: Chart, game: Game, effort: Int) -> Outlook? {
  if game.phase != :racing { return none }
  jam = Jam(chart, game)
  var steps = jam.steps(chart).sorted_by(step => -step.urge)
  var state = Search { effort }
  var outlook: Outlook? = none

  for depth in 1..100 {
    state.has_guessed = false
    (best, lead) = state.best_of(chart, jam, steps, depth, -beyond_any_lead, beyond_any_lead)
    if state.effort <= 0 and depth > 1 { break }

    outlook = Outlook {
      best: move_for(chart, game, steps[best]),
      red_lead: lead * sign(game.turn),
      turns_ahead: depth,
      is_exact: not state.has_guessed,
    }

    if not state.has_guessed { break }

    // Trying the best move first lets the next search skip the most.
    step = steps.remove(best)
    steps.insert(0, step)
  }

  outlook
}

// The position of the best step, and the lead that it gives the player who makes it. A lead outside
// `floor..ceiling` is only a bound.
fn Search.best_of(
  edit self,
  chart: Chart,
  jam: Jam,
  steps: [Step],
  depth: Int,
  floor: Int,
  ceiling: Int,
) -> (Size, Int) {
  var best: Size = 0, best_lead = -beyond_any_lead
  for index, step in steps {
    var next = jam
    next.make(chart, step)
    lead = @lead_for(jam.turn, chart, edit next, depth - 1, max(floor, best_lead), ceiling)
    if lead > best_lead { (best, best_lead) = (index, lead) }
    if best_lead >= ceiling or (@effort <= 0 and depth > 1) { break }
  }

  (best, best_lead)
}

fn Search.lead_for(
  edit self,
  player: Player,
  chart: Chart,
  edit jam: Jam,
  depth: Int,
  floor: Int,
  ceiling: Int,
) -> Int {
  @effort -= 1
  lead = jam.red_lead * sign(player)

  // These end the lines in which a player dawdles, which would otherwise be most of an endgame.
  if lead + jam.most_to_earn(player) <= floor { return floor }
  if lead - jam.most_to_earn(player.rival()) >= ceiling { return ceiling }

  var steps = jam.next_steps(chart)
  if steps.is_empty() { return lead }
  if depth == 0 {
    @has_guessed = true
    return jam.play_out(chart) * sign(player)
  }

  steps.sort_by(step => -step.urge)
  if jam.turn == player { return @best_of(chart, jam, steps, depth, floor, ceiling).1 }
  -@best_of(chart, jam, steps, depth, -ceiling, -floor).1
}

pub fn move_for(chart: Chart, game: Game, step: Step) -> Move {
  parked = game.position.layout.pose_of(step.vehicle) else panic("it isn't on the deck")
  link = chart.spots[chart.number_of(parked)].links[step.link]
  :drive(step.vehicle, link.maneuver_from(parked))
}
