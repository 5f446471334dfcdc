// How what a player is sure of passes from the moves of a race to the race itself.
part of search

proof fn one_step_is_enough(chart: Chart, race: Race, step: Step, lead: Int, depth: Int) {
  require depth >= 1 and race.allows(chart, step.vehicle, step.link)
  require keeps(chart, race, step, race.turn, lead, depth)
  claim race.is_sure_of(chart, race.turn, lead, depth)
}

proof fn no_step_escapes(chart: Chart, race: Race, steps: [Step], lead: Int, depth: Int) {
  require depth >= 1 and not steps.is_empty() and are_all_steps(chart, race, steps)
  require every step in steps { keeps(chart, race, step, race.turn.rival(), lead, depth) }
  claim race.is_sure_of(chart, race.turn.rival(), lead, depth)

  prove race.allows(chart, steps[0].vehicle, steps[0].link)
}

proof fn missed_turn_changes_nothing(chart: Chart, race: Race) {
  claim every player: Player {
    every lead: Int {
      every moves: Size {
        race.can_force(chart, player, lead, moves)
          == if race.ready(chart).can_move(chart) {
            race.ready(chart).can_force(chart, player, lead, moves)
          } else {
            race.lead(player) >= lead
          }
      }
    }
  }
}

proof fn no_lead_is_beyond(chart: Chart, race: Race, player: Player, lead: Int, depth: Size) {
  require race.turns_gone >= 0 and -1000 <= race.red_lead <= 1000
  claim if race.is_sure_of(chart, player, lead, depth) { lead < beyond_any_lead }

  haul_is_the_limit(chart, race, player, -2000, depth)
  leads_agree(chart, race, player, beyond_any_lead, -2000, depth)
}
