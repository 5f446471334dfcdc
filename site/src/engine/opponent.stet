// The computer's dispatchers.
import json { Json }
import ../rules/game { Game, Move }
import ./chart { Chart }
import ./loader { shortlist }
import ./search { search }

// While loading, each weighs `shortlist` places and takes any that's within `slack` points of the
// best. In the race it looks at `effort` positions.
pub table Skill | title: Str | shortlist: Size | slack: Int | heeds_reply: Bool | effort: Int {
  deckhand      | "Deckhand" | 24              | 14         | false             | 0
  bosun         | "Bosun"    | 10              | 3          | false             | 600
  captain       | "Captain"  | 8               | 0          | true              | 12_000
}

pub Skill is Json

// `luck` is any number, and chooses between parkings that are about as good as each other. Returns
// none if the game is over.
pub fn choose_move(chart: Chart, game: Game, skill: Skill, luck: Size) -> Move? {
  if game.phase != :loading { return search(chart, game, skill.effort)?.best }

  parkings = shortlist(chart, game, skill.shortlist, skill.heeds_reply)
  good = parkings.filter(parking => parking.lead >= parkings[0].lead - skill.slack)
  good[luck % good.size].move()
}
